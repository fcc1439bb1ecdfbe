// What a verdict promises. The margins are written out again here, so that a slip can't change
// both.
part of verdict

// Whether `one` ran a loaded direction at under four fifths of the other's speed.
spec fn carried_less(load: Load, one: Figures, other: Figures) -> Bool {
  (load is :upload | :both_ways and is_slower(one.upload, other.upload))
    or (load is :download | :both_ways and is_slower(one.download, other.download))
}

spec fn is_slower(one: Int?, other: Int?) -> Bool {
  (some(speed), some(other_speed)) = (one, other) else return true
  5 * speed < 4 * other_speed
}

spec fn added_more(one: Figures, other: Figures) -> Bool {
  match (one.added, other.added) {
    (some(:lost), some(:took(_))) => true
    (some(:took(more)), some(:took(less))) => more - less >= 5000 and 10 * (more - less) >= more
    else => false
  }
}

// Its share is at least a fiftieth above the other's.
spec fn lost_more(one: Figures, other: Figures) -> Bool {
  (sent, other_sent) = (one.beyond.sent(), other.beyond.sent())
  one.beyond.lost >= 3
    and 50 * one.beyond.lost * other_sent >= 50 * other.beyond.lost * sent + sent * other_sent
}

spec fn can_compare(load: Load, one: Figures, other: Figures) -> Bool {
  one.beyond.sent() >= 10 and one.added is not none and not carried_less(load, one, other)
}

pub proof fn verdict_follows_the_rule(load: Load, baseline: Figures, current: Figures) {
  spec is_fair = can_compare(load, baseline, current) and can_compare(load, current, baseline)
  spec gained = added_more(baseline, current) or lost_more(baseline, current)
  spec slipped = added_more(current, baseline) or lost_more(current, baseline)
  claim if judge(load, baseline, current) returns verdict {
    match verdict {
      :better => is_fair and gained and not slipped
      :worse => is_fair and slipped and not gained
      :mixed => is_fair and gained and slipped
      :same => is_fair and not gained and not slipped
      :cant_compare(_) => not is_fair
    }
  }
}

// Nobody is told that a change helped when the test was easier, or went worse in some way.
pub proof fn better_hides_no_harm(load: Load, baseline: Figures, current: Figures) {
  claim if judge(load, baseline, current) returns verdict {
    verdict != :better
      or not (carried_less(load, current, baseline)
        or lost_more(current, baseline)
        or added_more(current, baseline))
  }
}

// Which side was kept first makes no difference, even to the reason that two can't be compared.
pub proof fn swapping_swaps_better_and_worse(load: Load, one: Figures, other: Figures) {
  claim if judge(load, one, other) returns forward {
    if judge(load, other, one) returns backward {
      match forward {
        :better => backward == :worse
        :worse => backward == :better
        else => backward == forward
      }
    }
  }
}
