<svg xmlns="http://www.w3.org/2000/svg" viewBox="0 0 1200 160" preserveAspectRatio="none">
  <path d="M0 150 300 135 520 110 640 70 700 92 820 28 880 66 930 44 1030 100 1110 62 1200 96V160H0Z" fill="#fff" opacity=".08"/>
  <path d="M0 160 380 148 600 122 730 132 860 88 960 122 1070 104 1200 130V160Z" fill="#fff" opacity=".09"/>
  <path d="M0 146Q200 164 460 152T860 140 1200 146V160H0Z" fill="#000" opacity=".2"/>
</svg>
