import ../wording

// Says that there are too many pieces to count.
pub view TooManyWarning() {
  <p class="alert warning">{wording.too_many}</p>
}
