import ./words { Label }

// A word or two about some dough, colored by whether it's good news.
pub view Tag(label: Label) {
  <span class="tag tone-{label.tone.name}">{label.text}</span>
}
