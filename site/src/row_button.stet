// A button that acts on one row of a list. Its label tells a screen reader which row that is.
pub view RowButton(label: Str, subject: Str, is_primary: Bool = false, on.press) {
  <button
    type="button"
    class="small"
    class.primary={is_primary}
    aria-label="{label}: {subject}"
    on.click={on.press()}
  >
    {label}
  </button>
}
