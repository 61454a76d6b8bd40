// Who has worked on each invention, and on what terms the others may use it.
import ./inventions { Invention }
import ./patent { Patent }
import ./specs/waiver_rules { has_same_waivers, waives }
import ./web { Web }
import ./workshops { Workshop }

// A discovery begins as a secret. It can be patented or published later, but never taken back. It's
// `out` if it was still a secret when another workshop's copy of it was finished.
pub type Stage = underway | secret | patented(Patent) | published(year: Int) | out

// A copy takes this many times as long as the experiment did.
pub const copy_slowness = 2

// One workshop's copy of another's secret. It has this name because Stet keeps `copy` for itself.
pub data Replica { copier: Workshop, begun: Int, due: Int, is_finished: Bool = false }

// `found` is the year in which the experiment ends.
pub data Work { owner: Workshop, begun: Int, found: Int, stage: Stage, replica: Replica? = none }

// The copy, while it's on the copier's bench.
pub fn Work.copy_underway(self) -> Replica? {
  if @replica is some(replica) and not replica.is_finished { replica } else { none }
}

// The workshop that makes this beside its inventor, having finished a copy.
pub fn Work.second_maker(self) -> Workshop? {
  if @replica is some(replica) and replica.is_finished { replica.copier } else { none }
}

pub fn Work.is_on_bench_of(self, workshop: Workshop) -> Bool {
  (@owner == workshop and @stage is :underway) or @copy_underway()?.copier == workshop
}

pub type Registry { pub readonly web: Web, pub readonly works: Map<Invention, Work> }
  // Whoever has begun or finished an invention has access to all its prerequisites.
  claim every invention, work in @works {
    every need in @web.plan(invention).needs {
      need != invention
        and @works.get(need) is some(source)
        and source.stage is not :underway
        and (source.owner == work.owner or source.stage is not :secret)
    }
  }
  // So has whoever has begun or finished a copy.
  claim every invention, work in @works {
    every need in @web.plan(invention).needs {
      if work.replica is some(replica) {
        @works.get(need) is some(source)
          and source.stage is not :underway
          and (source.owner == replica.copier or source.stage is not :secret)
      }
    }
  }
  // A copy is of another's discovery, which is never patented. It takes twice the experiment's
  // years.
  claim every invention, work in @works {
    if work.replica is some(replica) {
      replica.copier != work.owner
        and work.stage is :secret | :published(_) | :out
        and replica.due == replica.begun + 2 * @web.plan(invention).years
    }
  }
  // Nothing is out without a finished copy, and nothing with one is still a secret.
  claim every _, work in @works {
    if work.replica?.is_finished == true {
      work.stage is not :secret
    } else {
      work.stage is not :out
    }
  }
  // A patent's first quarter belongs to whoever made the discovery.
  claim every _, work in @works {
    if work.stage is :patented(patent) { patent.holders[0] == work.owner }
  }
  // Rivals never let anyone use their patents free.
  claim every _, work in @works {
    if work.stage is :patented(patent) { patent.waived is none or work.owner == :you }
  }
  // An experiment is due just when its plan says.
  claim every invention, work in @works { work.found == work.begun + @web.plan(invention).years }
  claim every method { keeps_expiry_dates(old self, self) }
  claim every method { keeps_copies(old self, self) }
  claim every method except [waive] { has_same_waivers(old self, self) }
  claim every method except [begin, begin_copy] {
    every workshop: Workshop {
      @benches_in_use(workshop) <= (old self).benches_in_use(workshop)
    }
  }

pub fn Registry.new(take web: Web) -> Registry { Registry { web, works: Map() } }

// The finished work on an invention, if there is any.
pub fn Registry.discovery(self, invention: Invention) -> read Work? {
  work = try @works.get(invention)
  if work.stage is :underway { none } else { work }
}

pub fn Registry.patent(self, invention: Invention) -> Patent? {
  if @works.get(invention) is some(work) and work.stage is :patented(patent) {
    patent
  } else {
    none
  }
}

// The year in which the player let rivals use this patent free, if they have.
pub fn Registry.waived_in(self, invention: Invention) -> Int? { @patent(invention)?.waived }

// A patent is open to anyone who pays for a licence, which is part of an experiment's price.
pub fn Registry.has_access(self, workshop: Workshop, invention: Invention) -> Bool {
  work = @discovery(invention) else return false
  work.owner == workshop or work.stage is not :secret
}

fn Registry.has_prerequisites(self, workshop: Workshop, invention: Invention) -> Bool {
  @web.plan(invention).needs.all(need => @has_access(workshop, need))
}

pub fn Registry.can_begin(self, workshop: Workshop, invention: Invention) -> Bool {
  not @works.has(invention) and @has_prerequisites(workshop, invention)
}

pub fn Registry.can_copy(self, workshop: Workshop, invention: Invention) -> Bool {
  @works.get(invention) is some(work)
    and work.owner != workshop
    and work.stage is :secret
    and work.replica is none
    and @has_prerequisites(workshop, invention)
}

// Whether anyone has begun or finished a copy of it.
pub fn Registry.is_copied(self, invention: Invention) -> Bool {
  @works.get(invention) is some(work) and work.replica is not none
}

pub fn Registry.years_to_copy(self, invention: Invention) -> Int {
  copy_slowness * @web.plan(invention).years
}

pub fn Registry.experiments_of(self, workshop: Workshop) -> List<Invention> {
  Invention.all.filter(invention => {
    @works.get(invention) is some(work) and work.owner == workshop and work.stage is :underway
  })
}

// The copies that are on a workshop's benches.
pub fn Registry.copies_of(self, workshop: Workshop) -> List<Invention> {
  Invention.all.filter(invention => @works.get(invention)?.copy_underway()?.copier == workshop)
}

pub fn Registry.benches_in_use(self, workshop: Workshop) -> Int {
  @works.count((_, work) => work.is_on_bench_of(workshop))
}

pub fn Registry.discoveries_of(self, workshop: Workshop) -> List<Invention> {
  Invention.all.filter(invention => @discovery(invention)?.owner == workshop)
}

// All that had been discovered by this year, by anyone.
pub fn Registry.discoveries_up_to(self, year: Int) -> List<Invention> {
  Invention.all.filter(invention => @discovery(invention) is some(work) and work.found <= year)
}

// Returns false if the invention is taken, or the workshop lacks one of its prerequisites.
pub fn Registry.begin(edit self, workshop: Workshop, invention: Invention, year: Int) -> Bool {
  claim result == (old self).can_begin(workshop, invention)
  claim if result { @works.get(invention)?.owner == workshop } else { identical(self, old self) }
  claim every other: Workshop {
    @benches_in_use(other)
      == (old self).benches_in_use(other) + if result and other == workshop { 1 } else { 0 }
  }

  if not @can_begin(workshop, invention) { return false }
  found = year + @web.plan(invention).years
  @works[invention] = Work { owner: workshop, begun: year, found, stage: :underway }
  true
}

// Ends an experiment whose time has come. What it finds is its owner's secret.
pub fn Registry.finish(edit self, invention: Invention, year: Int) {
  claim @web == old @web
  claim every other: Invention {
    if other == invention
        and (old @works).get(other) is some(work)
        and work.stage is :underway
        and work.found <= year {
      @works.get(other) == Work { ..work, stage: :secret }
    } else {
      @works.get(other) == (old @works).get(other)
    }
  }

  if edit @works.get(invention) is some(work) and work.stage is :underway and work.found <= year {
    work.stage = :secret
  }
}

// Returns false unless it's another's secret that nobody has copied, and the workshop has access to
// all its prerequisites.
pub fn Registry.begin_copy(edit self, workshop: Workshop, invention: Invention, year: Int) -> Bool {
  claim result == (old self).can_copy(workshop, invention)
  claim if not result { identical(self, old self) }
  claim every other: Workshop {
    @benches_in_use(other)
      == (old self).benches_in_use(other) + if result and other == workshop { 1 } else { 0 }
  }

  if not @can_copy(workshop, invention) { return false }
  due = year + @years_to_copy(invention)
  @works[invention].replica = Replica { copier: workshop, begun: year, due }
  true
}

// Ends a copy whose time has come. If the invention is still a secret, it's now out.
pub fn Registry.finish_copy(edit self, invention: Invention, year: Int) {
  if edit @works.get(invention) is some(work)
      and work.copy_underway() is some(replica)
      and replica.due <= year {
    work.replica = Replica { ..replica, is_finished: true }
    if work.stage is :secret { work.stage = :out }
  }
}

pub fn Registry.finish_copies(edit self, year: Int) {
  claim identical(@web, old @web)
  claim every it: Invention {
    @works.get(it) == with_copy_finished((old @works).get(it), year)
  }

  for at, invention in Invention.all {
    invariant identical(@web, old @web)
    invariant every it: Invention {
      was = (old @works).get(it)
      @works.get(it) == if Int(it) < at { with_copy_finished(was, year) } else { was }
    }

    @finish_copy(invention, year)
  }
}

spec fn with_copy_finished(known: Work?, year: Int) -> Work? {
  work = try known
  if work.replica is some(replica) and replica.due <= year {
    stage: Stage = if work.stage is :secret { :out } else { work.stage }
    Work { ..work, stage, replica: Replica { ..replica, is_finished: true } }
  } else {
    work
  }
}

pub type Disclosure = patent | publish

// Returns false unless the invention is this workshop's secret. It can't be patented once a copy of
// it has been begun.
pub fn Registry.disclose(
  edit self,
  workshop: Workshop,
  invention: Invention,
  way: Disclosure,
  year: Int,
) -> Bool {
  claim result
    == ((old self).is_secret_of(workshop, invention)
      and (way == :publish or not (old self).is_copied(invention)))
  claim if not result { identical(self, old self) }
  claim if result {
    every other: Workshop { @has_access(other, invention) }
  }

  claim if result and way == :patent { @patent(invention)?.expires == year + 14 }

  if not @is_secret_of(workshop, invention) { return false }
  if way == :patent and @is_copied(invention) { return false }
  @works[invention].stage = match way {
    :patent => :patented(Patent(workshop, year))
    :publish => :published(year)
  }

  true
}

pub fn Registry.is_secret_of(self, workshop: Workshop, invention: Invention) -> Bool {
  @works.get(invention) is some(work) and work.owner == workshop and work.stage is :secret
}

// Returns false unless the seller has a quarter of the patent to spare.
pub fn Registry.hand_over(
  edit self,
  invention: Invention,
  seller: Workshop,
  buyer: Workshop,
) -> Bool {
  claim if not result { identical(self, old self) }

  var patent = @patent(invention) else return false
  if not patent.hand_over(seller, buyer) { return false }
  @works[invention].stage = :patented(patent)
  true
}

// Only the player ever lets rivals use a patent free.
pub fn Registry.can_waive(self, invention: Invention, year: Int) -> Bool {
  @patent(invention) is some(patent)
    and patent.inventor() == :you
    and patent.is_in_force(year)
    and patent.waived is none
}

// Returns false unless it's the player's patent, which is in force and hasn't been waived.
pub fn Registry.waive(edit self, invention: Invention, year: Int) -> Bool {
  claim result == (old self).can_waive(invention, year)
  claim if result { waives(old self, self, invention, year) } else { identical(self, old self) }

  if not @can_waive(invention, year) { return false }
  var patent = @patent(invention) else panic("only a patent can be waived")
  patent.waive(year)
  @works[invention].stage = :patented(patent)
  true
}

// Once a patent's expiry has been stated, nothing moves it.
spec fn keeps_expiry_dates(before: Registry, after: Registry) -> Bool {
  every invention: Invention {
    if before.patent(invention) is some(patent) {
      after.patent(invention)?.expires == patent.expires
    }
  }
}

// Once a copy has been begun, nothing calls it off, replaces it or moves its year. What's out stays
// out.
spec fn keeps_copies(before: Registry, after: Registry) -> Bool {
  every invention: Invention {
    if before.works.get(invention)?.replica is some(was) {
      after.works.get(invention)?.replica is some(now)
        and (now.copier, now.begun, now.due) == (was.copier, was.begun, was.due)
        and (before.works.get(invention)?.stage != :out
          or after.works.get(invention)?.stage == :out)
    }
  }
}
