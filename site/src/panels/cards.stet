// A list of cards, one of which may be open for editing.

// A card's button shows the title and the summary, and the label is what a screen reader calls it.
pub data Heading { title: Text, summary: Text, label: Text }

// The caller keeps track of which is open. None is, if `open` isn't the place of an item.
pub view Cards<T: Copy + Owned>(
  items: [T],
  heading_of: fn(Int, T) -> Heading,
  editor: view(Int, T),
  open: Int,
  on.open: Int,
) {
  <ul class="cards" tabindex="-1">
    for index, item in items key index {
      (heading, is_open) = (heading_of(index, item), index == open)
      <li class.open={is_open}>
        <button
          class="plain"
          aria-label={heading.label}
          aria-expanded={is_open}
          on.click={on.open(index)}
        >
          <b>{heading.title}</b>
          <small>{heading.summary}</small>
        </button>
        if is_open { editor(index, item) }
      </li>
    }
  </ul>
}
