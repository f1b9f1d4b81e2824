import ./frame { Frame }
import ./simulated { Gauge, midnight }
import ./timeline { rebuild }

// The ticket's rules, for every window in turn.
fn plain_peak(timeline: Timeline, windows: Windows, limit_tips: Int) -> Peak {
  var leasts = List<Int>(), mosts = List<Int>()
  for end in windows.first_end..=windows.last_end {
    var least = 0, most = 0
    for each in timeline.stretches {
      var open_inside = 0, outside = 0
      for second in each.from + 1..=each.to {
        if not (end - windows.seconds < second <= end) {
          outside += 1
        } else if second <= each.open_to {
          open_inside += 1
        }
      }

      timed = each.tip_times.count(at => end - windows.seconds < at <= end)
      least += timed + max(each.untimed_tips - outside, 0)
      most += timed + min(each.untimed_tips, open_inside)
    }

    leasts.push(least)
    mosts.push(most)
  }

  least = leasts.max() else panic("there's a window")
  Peak {
    least,
    most: mosts.max() else panic("there's a window"),
    end: windows.first_end + (leasts.find(least) else panic("it's one of them")),
    reached_at: leasts.find_where(tips => tips >= limit_tips).map(i => windows.first_end + i),
  }
}

// The times are short, so that gaps are nearly full and windows cut them at both ends.
type Few = Int where 0 <= it <= 12
type Some = Int where 1 <= it <= 60
type Ending = sent | lost | restart
data Spell { pause: Few, tips: Few, is_heavy: Bool, ending: Ending }
type Spells = List<Spell> where it.size <= 8

fn frames_of(spells: [Spell]) -> List<Frame> {
  var gauge = Gauge {}, sent = List<Frame>()
  sent.push(gauge.send())
  for spell in spells {
    gauge.wait(spell.pause)
    gauge.rain(spell.tips, if spell.is_heavy { 1 } else { 2 })
    match spell.ending {
      :sent => sent.push(gauge.send())
      :lost => {}
      :restart => gauge.restart()
    }
  }

  sent
}

test "the search agrees with trying every window" (
  spells: Spells,
  first: Some,
  count: Some,
  seconds: Some,
  limit_tips: Few,
) {
  timeline = rebuild(frames_of(spells))[0]
  for last in [first + count - 1, 300] {
    windows = Windows { first_end: midnight + first, last_end: midnight + last, seconds }
    expect find(timeline, windows, limit_tips + 1) == plain_peak(timeline, windows, limit_tips + 1)
  }
}

test "it agrees for each length and limit, where gaps follow one another" {
  spells = [(0, 12), (3, 10), (9, 2), (1, 12)].map(((pause, tips)) => {
    Spell { pause, tips, is_heavy: true, ending: :sent }
  })

  timeline = rebuild(frames_of(spells))[0]
  for seconds in 1..=50 {
    windows = Windows { first_end: midnight, last_end: midnight + 100, seconds }
    for limit_tips in 1..=37 by 3 {
      expect find(timeline, windows, limit_tips) == plain_peak(timeline, windows, limit_tips)
    }
  }
}
