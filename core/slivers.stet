// What a sliver is.
//
// Beside a narrow bin, rounding can leave two edges too far apart to count as the same. What lies
// between them is a sliver, which a new bin may lack and still be fully covered. It's no more than
// a billionth of the new bin, and a thousandth of the old bin that it's in or beside. The first
// isn't enough, since whole old bins fit in a billionth of a band such as 65 to 1e12.

const most_of_new = 1e-9
const most_of_old = 1e-3

// The rule, for a length that's given as shares of its two bins.
pub fn is_sliver(share_of_old: F64, share_of_new: F64) -> Bool {
  share_of_old <= most_of_old and share_of_new <= most_of_new
}

// The same rule, as the widest sliver that two bins allow.
pub fn widest(old_width: F64, new_width: F64) -> F64 {
  min(widest_beside(old_width), most_of_new * new_width)
}

// The old bin's half of the rule. That's enough where coverage goes by widths, since
// `nearly_reaches` then applies the other half. With weights it measures weight, and so can't.
pub fn widest_beside(old_width: F64) -> F64 { most_of_old * old_width }

// The new bin's half of the rule: its coverage is no more than a sliver short of a goal.
pub fn nearly_reaches(coverage: F64, goal: F64) -> Bool { coverage >= goal * (1.0 - most_of_new) }

// Rounding can also leave a bin of the weights reaching a little past an edge. If what's past is as
// narrow as a sliver, it's still only one if it's just the tip of its bin. A narrow bin that lies
// there whole is real weight.
pub fn is_tip(share_of_own_bin: F64) -> Bool { share_of_own_bin <= most_of_old }
