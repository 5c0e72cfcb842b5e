// Which lines are stock: music, effects, titles and whatever else didn't come from the shoot.
import glob
import ./edl { Clip }
import ./input

pub type Stock { patterns: List<Text> }

pub fn Stock.empty() -> Stock { Stock { patterns: [] } }

// Reads entries that have commas between them. Returns none if one is empty.
pub fn Stock.parse(list: Str) -> Stock? {
  entries = list.split(',').map(entry => input.normalize(entry))
  if entries.any(entry => entry.is_empty()) { return none }
  Stock { patterns: entries.map(entry => as_pattern(entry)) }
}

// Only * is special in an entry, but a pattern also has ? and the backslash.
fn as_pattern(entry: Str) -> Text { entry.replace(`\`, `\\`).replace("?", `\?`) }

pub fn Stock.has(self, clip: Clip) -> Bool {
  if not input.is_auxiliary(clip.reel) { return @matches(clip.reel) }
  clip.name is some(name) and not name.has_rival and @matches(input.normalize(name.written))
}

fn Stock.matches(self, name: Str) -> Bool {
  @patterns.any(pattern => glob.matches_wildcard(pattern, name))
}
