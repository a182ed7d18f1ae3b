// The review that the evening paper's critic gives a finished show.
import ./show { Show }
import ./signs { Sign }
import ./threads

pub data Review { headline: Text, verdict: Text, stars: Int }

pub fn review(show: Show) -> Review {
  (paid, loose) = (threads.paid_off(show).size, threads.unresolved(show).size)
  Review { headline: headline(show), verdict: verdict(paid, loose), stars: stars(paid, loose) }
}

fn headline(show: Show) -> Str {
  counts = Sign.all.map(sign => show.lines.count(line => line.sign() == sign))
  most = counts.max() else 0
  if most == 0 { return "Family has tea" }
  match Sign.all.filter(sign => counts[Int(sign)] == most) {
    [:laugh] => "Kitchen-sink drama is comedy of the year"
    [:gasp] => "Nation grips its antimacassars"
    [:applaud] => "Family’s every move a triumph"
    [:sigh] => "Not a dry hanky in the land"
    [:boo] => "Questions in the House over television’s vilest family"
    else => "Farce, thriller or tragedy? Critic has lie-down"
  }
}

fn verdict(paid: Int, loose: Int) -> Text {
  if paid + loose == 0 {
    return "The audience sat in perfect silence, and so did the plot."
  }

  if loose == 0 {
    return "{paid.with_noun("thread", "threads")} paid off, and not one left hanging."
  }

  "{paid.with_noun("thread", "threads")} paid off, and {loose} left hanging. The switchboard is jammed."
}

pub const paid_for_five_stars = 12

// The critic likes a lot of plot, and hates a loose end.
fn stars(paid: Int, loose: Int) -> Int {
  claim 1 <= result <= 5
  claim (result == 5) == (paid >= paid_for_five_stars and loose < 1)

  earned = 1 + [1, 4, 8, paid_for_five_stars].count(needed => paid >= needed)
  max(1, earned - [1, 6].count(tolerated => loose >= tolerated))
}

expect [0, 1, 3, 4, 8, 11, 12].map(paid => stars(paid, 0)) == [1, 2, 2, 3, 4, 4, 5]
expect [0, 1, 5, 6].map(loose => stars(12, loose)) == [5, 4, 4, 3]
