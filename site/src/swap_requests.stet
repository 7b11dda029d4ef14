// The requests to swap seats that the reader has made or received.
import ../../src/hikes { HikePage, OwnSwap }
import ../../src/seats

pub view SwapRequests(hike: HikePage) {
  for swap in hike.own_swaps {
    <div class="swap">
      <p>
        if swap.is_received {
          "{swap.rider} has asked to swap seats. You'd move to {swap.driver}'s car."
        } else {
          "You've asked {swap.rider} to swap seats. You'd move to {swap.driver}'s car."
        }
      </p>
      <SwapButtons hike_id={hike.id} swap={swap}/>
    </div>
  }
}

pub view SwapButtons(hike_id: Str, swap: OwnSwap) {
  <div class="row">
    if swap.is_received {
      <button
        class="small primary"
        aria-label="Accept {swap.rider}'s request"
        on.click={await Server.seats.accept(hike_id, swap.id)}
      >
        "Accept"
      </button>
      <button
        class="small"
        aria-label="Decline {swap.rider}'s request"
        on.click={await Server.seats.decline(hike_id, swap.id)}
      >
        "Decline"
      </button>
    } else {
      <button
        class="small"
        aria-label="Take back your request to {swap.rider}"
        on.click={await Server.seats.take_back(hike_id, swap.id)}
      >
        "Take back"
      </button>
    }
  </div>
}
