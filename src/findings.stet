// Which takes the cut uses, which of those are faulty, what it uses outside them, which of its
// lines weren't traced, and which scenes it leaves out.
import ./edl { Cut }
import ./input
import ./keep { Range }
import ./shooting_log { Take, scene_key }
import ./spans { Span, holds }
import ./usage { Use }

// The frames that one use has of one take.
pub data Match { take_at: Size, clip: Size, span: Span }

pub spec fn plays_from(use: Use, one: Take) -> Bool {
  use.card == one.card and use.span.start < one.span.end and one.span.start < use.span.end
}

pub spec fn is_match_of(found: Match, use: Use, take_at: Int, one: Take) -> Bool {
  plays_from(use, one)
    and found.take_at == take_at
    and found.clip == use.clip
    and found.span.start == max(use.span.start, one.span.start)
    and found.span.end == min(use.span.end, one.span.end)
}

// Every use of every take, in the log's order and then the cut's.
pub fn matches(uses: [Use], takes: [Take]) -> List<Match> {
  claim every at in 0..takes.size {
    every use in uses {
      if plays_from(use, takes[at]) {
        any found in result { is_match_of(found, use, at, takes[at]) }
      }
    }
  }

  claim every found in result {
    found.take_at < takes.size
      and any use in uses { is_match_of(found, use, found.take_at, takes[found.take_at]) }
  }

  var all = List<Match>()
  for at, one in takes { all.append(matches_of(uses, at, one)) }

  all
}

fn matches_of(uses: [Use], take_at: Size, one: Take) -> List<Match> {
  claim every use in uses {
    if plays_from(use, one) {
      any found in result { is_match_of(found, use, take_at, one) }
    }
  }

  claim every found in result {
    any use in uses { is_match_of(found, use, take_at, one) }
  }

  inside = uses.filter(use => use.span.overlaps(one.span) and use.card == one.card)
  inside.map(use => Match { take_at, clip: use.clip, span: use.span.trimmed_to(one.span) })
}

// The uses of faulty takes, in the cut's order.
pub fn faulty(all: [Match], takes: [Take]) -> List<Match> {
  require every found in all { found.take_at < takes.size }
  claim every found in all { result.has(found) == takes[found.take_at].is_faulty }
  claim every found in result { all.has(found) }

  all.filter(found => takes[found.take_at].is_faulty).sorted_by(found => found.clip)
}

// A run of frames that are in no logged take, and the clips that use them.
pub data Unlogged { card: Text, span: Span, clips: List<Size> }

// That frame of the card is reported as unlogged, with that clip.
pub spec fn has_unlogged(all: [Unlogged], card: Text, frame: Int, clip: Size) -> Bool {
  any found in all {
    found.card == card and holds(found.span, frame) and found.clips.has(clip)
  }
}

// Its frames are all in the range and used, and it names only the clips of those uses.
pub spec fn is_part_of(found: Unlogged, range: Range, uses: [Use]) -> Bool {
  range.take_at is none
    and found.card == range.card
    and (every clip in found.clips {
      any use in uses { use.clip == clip }
    })
    and every frame: Int {
      if holds(found.span, frame) {
        holds(range.span, frame) and keep.is_used(uses, range.card, frame)
      }
    }
}

// The parts of the range that those uses have, unless it's in a take.
pub fn unlogged_in(range: Range, uses: [Use]) -> List<Unlogged> {
  claim every use in uses {
    every frame: Int {
      if range.take_at is none
          and use.card == range.card
          and holds(use.span, frame)
          and holds(range.span, frame) {
        has_unlogged(result, use.card, frame, use.clip)
      }
    }
  }

  claim every found in result { is_part_of(found, range, uses) }

  if range.take_at is not none { return [] }
  inside = uses.filter(use => use.span.overlaps(range.span) and use.card == range.card)
  parts = inside.map(use => use.span.trimmed_to(range.span))
  spans.merge(parts).map(span => {
    clips = inside.filter(use => use.span.overlaps(span)).map(use => use.clip)
    Unlogged { card: range.card, span, clips }
  })
}

pub data Untraced { clip: Size, name: Text }

// The lines that have a name, but weren't traced by it. A reel that no card fits is still a card of
// its own, so it isn't among them.
pub fn untraced(cut: Cut) -> List<Untraced> {
  var found = List<Untraced>()
  for at, clip in cut.clips {
    name = clip.name else continue
    if clip.cards_that_fit.size > 1 or (input.is_auxiliary(clip.reel) and not clip.is_traced()) {
      found.push(Untraced { clip: at, name: name.written })
    }
  }

  found
}

pub data Scene { name: Text, take_count: Size }

// One of the matches is of a take of the scene with that key.
pub spec fn is_in_cut(all: [Match], takes: [Take], key: Text) -> Bool {
  any found in all {
    found.take_at < takes.size and scene_key(takes[found.take_at].scene) == key
  }
}

// The scenes that have no take in the cut, in the log's order.
pub fn scenes_left_out(all: [Match], log: shooting_log.ShootingLog) -> List<Scene> {
  require every found in all { found.take_at < log.takes.size }
  claim every key, name in log.scenes {
    is_in_cut(all, log.takes, key) or any scene in result { scene.name == name }
  }

  claim every scene in result {
    any key, name in log.scenes { scene.name == name and not is_in_cut(all, log.takes, key) }
  }

  in_cut = Set.of(all.map(found => scene_key(log.takes[found.take_at].scene)))
  takes_by_scene = log.takes.group_by(one => scene_key(one.scene))
  log.scenes.filter_map((key, name) => {
    take_count = takes_by_scene.get(key)?.size else 0
    if in_cut.has(key) { none } else { Scene { name, take_count } }
  })
}
