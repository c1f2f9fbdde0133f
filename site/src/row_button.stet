// A button that acts on one row of a list. It ignores the second half of a double click, since by
// then another row may have moved under the pointer.
pub view RowButton(label: Str, subject: Str, is_primary: Bool = false, on.press) {
  <button
    type="button"
    class="small"
    class.primary={is_primary}
    aria-label="{label}: {subject}"
    on.click={if event.click_count <= 1 { on.press() }}
  >
    {label}
  </button>
}
