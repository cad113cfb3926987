// What a household is told about who can learn its answers, wherever it's asked for them.
pub view PrivacyPromise(has_areas: Bool = false) {
  "Nobody else is shown your rating or note. But a night's average can reveal a rating when few households rate or all agree."

  // An open night may be from before a move, so this doesn't go by the household's area today.
  if has_areas {
    " If your household was in an area for the night, your rating also goes into that area's average, which can reveal a rating as the neighbourhood's can."
  }
}
