import ../rules/material { Material }
import ./shapes

// Whether a part has been found. It's `possible` if some object might be it.
pub table Presence | word: Str {
  found            | "found"
  possible         | "possibly found"
  missing          | "missing"
}

// A found thing is filled with the colour of its material, and any other is a dashed outline.
pub view Silhouette(description: Str, material: Material, presence: Presence = :found) {
  live shape = shapes.shape_of(description)

  <svg
    class="silhouette"
    viewBox="0 0 48 47"
    data-presence={presence}
    data-family={material.family()}
    aria-hidden="true"
  >
    <path class="body" d={@shape.body}/>
    <path class="lines" d={@shape.lines}/>
  </svg>
}
