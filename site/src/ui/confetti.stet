// A shower of paper over the nursery, for use inside its <svg>.

pub view Confetti() {
  <g class="confetti">
    // Multiplying by primes scatters the pieces well enough, with no need for random numbers.
    for i in 0..48 {
      <g transform="translate({i * 263 % 800} {-20 - i * 71 % 160})">
        <rect
          x="-6"
          y="-4"
          width="12"
          height="8"
          rx="2"
          fill="hsl({i * 47 % 360} 75% 66%)"
          style.animation-duration="{1500 + i * 137 % 900}ms"
        />
      </g>
    }
  </g>
}
