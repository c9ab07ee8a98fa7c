// Tries other limits on some of a layout's definitions. Only their excerpt is measured, but what's
// claimed is about the whole layout, and parts go by their positions in that.
part proofs/trial

import ./layout { Excerpt, Id, Layout }
import ./message { Rules, copies_fit_alike, limited }
import ./profile { ByteCount, Count, ceiling }
import ./sizes { Sizes }

pub type Trial {
  pub readonly excerpt: read Excerpt,
  // The whole layout's rules, with the limits that are being tried.
  pub readonly rules: ProofOnly<Rules>,
  sizes: Sizes,
}
  claim @excerpt.relates(@rules, @sizes.layout.rules())
  claim has_leads(@excerpt, @sizes.layout.rules())
    and @rules.definitions == @excerpt.whole.definitions

// Starts with the layout's own limits.
pub fn Trial.new(excerpt: Excerpt, whole: Sizes) -> Trial {
  from excerpt
  proved require whole.layout == excerpt.whole
  claim result.excerpt == excerpt and result.rules == excerpt.whole.rules()
  claim never panics except ["deep recursion"]

  Trial { excerpt, rules: proof_only(excerpt.whole.rules()), sizes: whole.only(excerpt) }
}

// Starts with several other limits, which are given by their leads.
pub fn Trial.with_limits(excerpt: Excerpt, limits: Map<Id, Count>) -> Trial {
  from excerpt
  spec rules = excerpt.whole.rules()
  proved require every lead, limit in limits { rules.is_lead(lead) and rules.can_have(lead, limit) }
  claim result.excerpt == excerpt and result.rules == rules.with_limits(limits)
  claim never panics except ["deep recursion"]

  moved = by_new_leads(excerpt, limits)
  proof moved_limits_agree(excerpt, limits, moved)
  var copied = copy excerpt.copied
  copied.set_limits(moved)
  Trial { excerpt, rules: proof_only(rules.with_limits(limits)), sizes: Sizes.new(copied) }
}

fn by_new_leads(excerpt: Excerpt, limits: Map<Id, Count>) -> Map<Id, Count> {
  claim are_same_limits(excerpt, limits, result)

  var moved = Map<Id, Count>()
  for lead, new_lead in excerpt.leads {
    invariant every each, its in excerpt.leads {
      moved.get(its) == if _rest.has(each) { none } else { limits.get(each) }
    }

    invariant every its, _ in moved {
      any each, _ in limits { excerpt.leads.get(each) == its }
    }

    if limits.get(lead) is some(limit) { moved[new_lead] = limit }
  }

  moved
}

pub fn Trial.set_limit(edit self, lead: Id, limit: Count?) {
  proved require @rules.is_lead(lead), @rules.can_have(lead, limit)
  claim @excerpt == old @excerpt and @rules == (old @rules).with_limit(lead, limit)
  claim never panics except ["deep recursion"]

  spec before = @sizes.layout.rules()
  proof can_have_there(@excerpt, @rules, before, lead, limit)
  if @excerpt.leads.get(lead) is some(new_lead) { @sizes.set_limit(new_lead, limit) }
  proof limits_change_alike(
    @excerpt,
    @rules,
    before,
    @rules.with_limit(lead, limit),
    @sizes.layout.rules(),
  )
  @rules = proof_only(@rules.with_limit(lead, limit))
}

// Puts back the layout's own limit, once others have been tried for just this lead.
pub fn Trial.restore_limit(edit self, lead: Id) {
  spec written = (old self).excerpt.whole.rules()
  proved require written.is_lead(lead)
  proved require any tried: Count { @rules == written.with_limit(lead, tried) }
  claim @excerpt == old @excerpt and @rules == written
  claim never panics except ["deep recursion"]

  own = @excerpt.whole.list(lead).limit
  proof own_limit_changes_nothing(@excerpt.whole, lead, own)
  prove every tried: Count {
    written.with_limit(lead, tried).with_limit(lead, own) == written
  }

  @set_limit(lead, own)
}

// Returns the bytes in the longest message of this kind, or `ceiling` if one is at least that long.
pub fn Trial.largest(self, root: Id) -> ByteCount {
  proved require @excerpt.defines(root)
  claim if result < ceiling { @rules.all_fit(root, result) }
  claim not @rules.all_fit(root, result - 1)
  claim never panics

  position = @excerpt.parts.position(root)
  proof copies_fit_alike(@rules, @sizes.layout.rules(), @excerpt.parts.positions, root, position)
  @sizes.largest(position)
}
