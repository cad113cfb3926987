// What a household is told about who can learn its answers, wherever it's asked for them.
pub view PrivacyPromise() {
  "Nobody else is shown your rating or note. But a night's average can reveal a rating when few households rate or all agree."
}
