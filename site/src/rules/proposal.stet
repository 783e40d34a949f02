// A change to an atlas that has been worked out and not yet made, with the locks that it would
// cost.
import ../kit/figures { Figure }
import ./atlas { Atlas }

pub type Proposal {
  pub readonly before: Atlas,
  pub readonly after: Atlas,
  pub readonly lost_locks: List<Figure>,
}
  // It names every lock that would be lost, and no other.
  claim every figure: Figure {
    @lost_locks.has(figure) == (@before.locked.has(figure) and not @after.locked.has(figure))
  }
  claim moves_no_lock(@before, @after)

// What stays locked stays put. A figure of her own may be redrawn, but only on the same stars.
pub spec fn moves_no_lock(before: Atlas, after: Atlas) -> Bool {
  every fit in before.fits {
    if before.locked.has(fit.figure) and after.locked.has(fit.figure) {
      after.fits.has(fit)
        or (fit.figure is :own(_)
          and any kept in after.fits { kept.figure == fit.figure and kept.stars == fit.stars })
    }
  }
}

// The figure of her own that it would take out of the kit.
pub fn Proposal.deleted(self) -> Figure? {
  @before.folio.kit().first_where(figure => not @after.folio.offers(figure))
}

pub fn Proposal.new(take before: Atlas, take after: Atlas) -> Proposal {
  proved require moves_no_lock(before, after)
  claim identical(result.before, before) and identical(result.after, after)

  lost_locks = before.folio.kit().filter(it => before.locked.has(it) and not after.locked.has(it))
  Proposal { before, after, lost_locks }
}
