// Chooses which of a report's findings to print. This is the only place where --stock acts.
part of report

// The findings that stock lines are left out of. The ranges, the uses of faulty takes and the
// scenes left out are only in the report, which can't be changed from here.
pub data Selection {
  matches: List<Match>,
  unlogged: List<Unlogged>,
  untraced: List<Untraced>,
  unclear_clips: List<Size>,
}

pub fn Report.select(self, stock: Stock) -> Selection {
  // Every use of a faulty take has to be reported, even a stock line's.
  claim every found in @faulty { result.matches.has(found) }
  claim every found in @matches {
    stock.has(@cut.clips[found.clip]) or result.matches.has(found)
  }

  claim every found in result.matches {
    @matches.has(found)
      and (@log.takes[found.take_at].is_faulty or not stock.has(@cut.clips[found.clip]))
  }

  // A take that's missing from the log is never hidden by a stock line that has the same frames.
  claim every at, clip in @cut.clips {
    stock.has(clip) or rules.reports_unlogged(result.unlogged, @cut, @log.takes, @rate, at)
  }

  // No frame is unlogged because of a stock line, and no stock line is named there.
  claim every found in result.unlogged {
    every frame: Int {
      if holds(found.span, frame) {
        not keep.is_in_a_take(@log.takes, found.card, frame) and any at, clip in @cut.clips {
          not stock.has(clip)
            and usage.accounts_for(@cut, @rate, @usage.unclear_clips, at, found.card, frame)
        }
      }
    }
  }

  claim every found in result.unlogged {
    every at in found.clips { at < @cut.clips.size and not stock.has(@cut.clips[at]) }
  }

  is_stock = @cut.clips.map(clip => stock.has(clip))
  Selection {
    matches: @matches.filter(
      found => @log.takes[found.take_at].is_faulty or not is_stock[found.clip]
    ),
    unlogged: @unlogged(@usage.uses.filter(use => not is_stock[use.clip])),
    untraced: @untraced.filter(found => not is_stock[found.clip]),
    unclear_clips: @usage.unclear_clips.filter(at => not is_stock[at]),
  }
}

// The frames of those uses that are in no logged take.
fn Report.unlogged(self, uses: [Use]) -> List<Unlogged> {
  proved require every use in uses { @usage.uses.has(use) }

  // A clip has all such frames reported if all its uses are given.
  claim every at in 0..@cut.clips.size {
    if every use in @usage.uses { use.clip != at or uses.has(use) } {
      rules.reports_unlogged(result, @cut, @log.takes, @rate, at)
    }
  }

  claim every found in result {
    every frame: Int {
      if holds(found.span, frame) {
        not keep.is_in_a_take(@log.takes, found.card, frame) and any use in uses {
          usage.accounts_for(@cut, @rate, @usage.unclear_clips, use.clip, found.card, frame)
        }
      }
    }
  }

  claim every found in result {
    every at in found.clips {
      any use in uses { use.clip == at }
    }
  }

  all = @ranges.flat_map(range => findings.unlogged_in(range, uses))
  prove every use in uses {
    every frame: Int {
      if holds(use.span, frame) {
        keep.is_in_a_take(@log.takes, use.card, frame)
          or findings.has_unlogged(all, use.card, frame, use.clip)
      }
    }
  }

  prove every at in 0..@cut.clips.size {
    if every use in @usage.uses { use.clip != at or uses.has(use) } {
      rules.reports_unlogged(all, @cut, @log.takes, @rate, at)
    }
  } by {
    unlogged_is_reported(@cut, @log.takes, @rate, @usage, all, at)
  }

  all
}

// Leaving a scene out is the editor's choice, so it doesn't count.
pub fn Report.needs_attention(self, selection: Selection) -> Bool {
  claim result == (not @faulty.is_empty() or not selection.unlogged.is_empty())

  not @faulty.is_empty() or not selection.unlogged.is_empty()
}
