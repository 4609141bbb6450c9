// Sets aside an account that the administrator has agreed to keep for now. This comes after the
// audit and looks at one finding, so a hold can't change what's said of another account.
import time { Date }
import ./accounts { Cost }
import ./audit { Category, Finding }

pub data Verdict { category: Category, saving: Cost }

pub fn apply(finding: Finding, keep_until: Date?, today: Date) -> Verdict {
  claim if keep_until is some(day)
      and day >= today
      and finding.category is not :sponsored_robot | :keep | :closed {
    result.category is :held and result.saving == 0
  } else {
    result.category == finding.category and result.saving == finding.saving
  }

  if keep_until is some(day) and not has_run_out(day, today) and can_be_held(finding.category) {
    return Verdict { category: :held, saving: 0 }
  }

  Verdict { category: finding.category, saving: finding.saving }
}

pub fn has_run_out(keep_until: Date, today: Date) -> Bool { keep_until < today }

fn can_be_held(category: Category) -> Bool {
  match category {
    :departed | :ownerless | :duplicate | :unused | :unsponsored_robot => true
    :needs_review | :held => true
    :sponsored_robot | :keep | :closed => false
  }
}
