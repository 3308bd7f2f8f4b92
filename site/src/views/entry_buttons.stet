import icons { Icon }
import widgets/dialog

// The buttons beside a person, a leg or a shortcut. `consequence` says what a removal would do.
pub view EntryButtons(
  name: Str,
  consequence: Str = "",
  can_remove: Bool = true,
  on.edit,
  on.remove,
) {
  <div class="entry-buttons">
    <button class="ghost icon" aria-label="Edit {name}" on.click={on.edit()}>
      <Icon name={icons.pencil}/>
    </button>
    if can_remove {
      <button
        class="ghost icon"
        aria-label="Remove {name}"
        on.click={
          if await dialog.confirm(
            "Remove {name}?",
            detail: consequence,
            accept: "Remove",
            is_destructive: true,
          ) {
            await on.remove()
          }
        }
      >
        <Icon name={icons.trash_2}/>
      </button>
    }
  </div>
}
