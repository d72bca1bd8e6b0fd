import ./rules/grade { stars_for }

pub view Stars(score: Int) {
  live earned = stars_for(score)

  <span class="stars" role="img" aria-label="{@earned} of 3 stars">
    {"★".repeat(@earned) + "☆".repeat(3 - @earned)}
  </span>
}
