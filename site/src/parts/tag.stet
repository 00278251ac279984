import ../rules/label { Label }

// An object's label as it was transcribed, drawn as a paper tag.
pub view Tag(label: Label) {
  if label.written.is_empty() {
    <span class="no-tag">"no label"</span>
  } else {
    <span class="tag accession" class.torn={label.is_damaged or not label.has_number()}>
      {label.written}
    </span>
  }
}
