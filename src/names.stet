// What each line calls its source: its reel, or for an AX line, the name in its event's comments.
part of edl

// `written` is the first name that the line was given. It has a rival if the line may really be
// from another file.
pub data Name { written: Text, has_rival: Bool = false }

// A line's part in its event decides which comment names it.
pub table Role | comment: Str {
  cut          | "FROM CLIP NAME:"
  background   | "FROM CLIP NAME:"
  incoming     | "TO CLIP NAME:"
  foreground   | "KEY CLIP NAME:"
}

// `edit_type` has already been found to be a cut, a key, a dissolve or a wipe.
fn read_role(edit_type: [Str]) -> Role {
  match edit_type {
    ["C"] => :cut
    ["KB", ..] => :background
    ["K" | "KO", ..] => if edit_type.has("B") { :background } else { :foreground }
    else => :incoming
  }
}

fn name_from_reel(written: Str) -> Name? {
  reel = input.normalize(written)
  if input.is_black(reel) or input.is_auxiliary(reel) { none } else { Name { written } }
}

// Returns how a comment that gives a name begins, and the name, which may be blank.
fn read_name(text: Str) -> (Text, Text)? {
  comment = text.trim_prefix("*").trim_start()
  role = try Role.all.first_where(one => comment.starts_with(one.comment))
  (role.comment, unicode.trim(comment.trim_prefix(role.comment)))
}

fn Reader.add_name(edit self, comment: Str, written: Str) {
  if written.is_empty() { return }
  @names.get_or_insert(comment, Name { written }).mark_rival_unless_same_as(Name { written })
}

// A comment may be above or below the lines that it names, so they're named when the event ends.
fn Reader.name_event_lines(edit self) {
  start = event_start(@clips)
  transitions = @clips[start..].filter(clip => clip.role == :incoming)
  has_auxiliary_transition = transitions.any(clip => input.is_auxiliary(clip.reel))
  for at in start..@clips.size {
    edit clip = @clips[at]
    if not input.is_auxiliary(clip.reel) { continue }

    // A cut on other channels may be the outgoing clip's sound, or the incoming one's.
    may_be_either_side = clip.role == :cut
      and has_auxiliary_transition
      and not transitions.any(other => clip.shares_a_channel_with(other))
    clip.name = @names.get(clip.role.comment)
    if may_be_either_side and edit clip.name is some(name) {
      name.mark_rival_unless_same_as(@names.get(Role.incoming.comment))
    }
  }

  @names.clear()
}

// The line may be from the other source instead. One that has no name counts as a rival too.
fn Name.mark_rival_unless_same_as(edit self, other: Name?) {
  is_same =
    other is some(name) and not name.has_rival and file_key(name.written) == file_key(@written)
  if not is_same { @has_rival = true }
}
