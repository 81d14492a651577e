// A signed moment, and how it's staged.
import ./play { Remark, Title }

pub type Label = Text where it.char_count() <= 60, "Keep this to 60 characters."

// `cue` tells a watcher what to look for.
pub data MomentDetails { title: Title, scene: Label, signer: Label, cue: Remark }

// As in "Act 1 · Ariel".
pub fn MomentDetails.byline(self) -> Text {
  [@scene, @signer].filter(part => not part.is_blank()).join(" · ")
}

// Where the signer stands. As in any theater, left and right are the actor's, so stage left is on
// the audience's right. `across` and `forward` place it as the audience sees it.
pub table Spot | label: Str         | across: Int | forward: Int {
  up_right     | "Upstage right"    | -1          | -1
  up_center    | "Upstage center"   | 0           | -1
  up_left      | "Upstage left"     | 1           | -1
  right        | "Stage right"      | -1          | 0
  center       | "Center stage"     | 0           | 0
  left         | "Stage left"       | 1           | 0
  down_right   | "Downstage right"  | -1          | 1
  down_center  | "Downstage center" | 0           | 1
  down_left    | "Downstage left"   | 1           | 1
}

// `change` says how this differs from the staging before it.
pub data Staging { number: Int = 1, spot: Spot, change: Remark = "", since: Moment }

// The number of the last staging that a watcher is taken to have seen, on a browser's first visit.
// They may have watched earlier in this rehearsal, so a restaging since it began isn't taken as
// seen. If its beginning isn't known, it's the play's first, and every restaging was in it.
pub fn Staging.taken_as_seen(self, rehearsal_began: Moment?) -> Int {
  claim (result == @number) == (@number <= 1 or (rehearsal_began is some(began) and @since < began))

  is_new = @number > 1 and @since >= (rehearsal_began else @since)
  if is_new { @number - 1 } else { @number }
}

// A staging that has been replaced. `lost_in` names the sections that lost it, so that people know
// where to look first. It never counts as a verdict. A restaging once deleted the reports, and
// `has_history` is false for those.
pub data PastStaging { staging: Staging, lost_in: List<Text>, has_history: Bool = false }
