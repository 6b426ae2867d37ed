import ../rules/score { Stars }

// Three stars, with as many lit as have been won, or can be.
pub view StarRow(stars: Stars) {
  <svg class="stars" viewBox="0 0 72 24" role="img" aria-label="{stars} of 3 stars">
    for star in 0..3 {
      <path
        class.lit={star < stars}
        transform="translate({24 * star} 0)"
        d="M12 2l3.1 6.3 6.9 1-5 4.9 1.2 6.8-6.2-3.2L5.8 21 7 14.2 2 9.3l6.9-1Z"
      />
    }
  </svg>
}
