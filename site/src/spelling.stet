// Tells a key that spells one of a list's choices from a key that's a shortcut.

// The beginning of a choice, as far as it has been typed.
pub type Spelling { begun: List<u8> = [] }

pub fn Spelling.new() -> Spelling { Spelling {} }

// Returns whether the key begins a choice or goes on with one. The choices are in small letters.
pub fn Spelling.press(edit self, key: KeyEvent, choices: [Text]) -> Bool {
  is_character = key.key.char_count() == 1 and not (key.ctrl or key.alt or key.meta)
  if not is_character or key.repeat { return false }

  // A false start is dropped a letter at a time, since "1" and then "10" has begun "10 late".
  @begun.extend(key.key.lower_ascii())
  while not @begun.is_empty() and not choices.any(choice => choice.bytes.starts_with(@begun)) {
    _ = @begun.remove(0)
  }

  not @begun.is_empty()
}
