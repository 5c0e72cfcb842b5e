// What each line calls its source: its reel, or for an AX line, the name in its event's comments.
part of edl

// `written` is the first name that the line was given.
pub data Name { written: Text, has_rival: Bool = false }

// A line's part in its event decides which comment names it.
pub table Role | comment: Str {
  plain        | "FROM CLIP NAME:"
  incoming     | "TO CLIP NAME:"
  foreground   | "KEY CLIP NAME:"
}

// `edit_type` has already been found to be a cut, a key, a dissolve or a wipe.
fn read_role(edit_type: [Str]) -> Role {
  match edit_type {
    ["C"] | ["KB", ..] => :plain
    ["K" | "KO", ..] => if edit_type.has("B") { :plain } else { :foreground }
    else => :incoming
  }
}

fn name_from_reel(written: Str) -> Name? {
  reel = input.card_name(written)
  if input.is_black(reel) or input.is_auxiliary(reel) { none } else { Name { written } }
}

// Returns the role that a comment names, and the name, which may be blank.
fn read_name(text: Str) -> (Role, Text)? {
  comment = text.trim_prefix("*").trim_start()
  role = try Role.all.first_where(one => comment.starts_with(one.comment))
  (role, unicode.trim(comment.trim_prefix(role.comment)))
}

fn Reader.add_name(edit self, role: Role, written: Str) {
  if written.is_empty() { return }
  edit name = @names.get_or_insert(role, Name { written })
  if input.file_key(name.written) != input.file_key(written) { name.has_rival = true }
}

// A comment may be above or below the lines that it names, so they're named when the event ends.
fn Reader.end_event(edit self) {
  for at in event_start(@clips)..@clips.size {
    edit clip = @clips[at]
    if input.is_auxiliary(clip.reel) { clip.name = @names.get(clip.role) }
  }

  @names.clear()
}
