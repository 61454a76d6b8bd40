// Who has worked on each invention, and on what terms the others may use it.
import ./inventions { Invention }
import ./patent { Patent }
import ./web { Web }
import ./workshops { Workshop }

// A discovery begins as a secret. It can be patented or published later, but never taken back.
pub type Stage = underway | secret | patented(Patent) | published(year: Int)

// `found` is the year in which the experiment ends.
pub data Work { owner: Workshop, begun: Int, found: Int, stage: Stage }

pub type Registry { pub readonly web: Web, pub readonly works: Map<Invention, Work> }
  // Whoever has begun or finished an invention has access to all its prerequisites.
  claim every invention, work in @works {
    every need in @web.plan(invention).needs {
      need != invention
        and @works.get(need) is some(source)
        and source.stage is not :underway
        and (source.owner == work.owner or source.stage is not :secret)
    }
  }
  // A patent's first quarter belongs to whoever made the discovery.
  claim every _, work in @works {
    if work.stage is :patented(patent) { patent.holders[0] == work.owner }
  }
  // An experiment is due just when its plan says.
  claim every invention, work in @works { work.found == work.begun + @web.plan(invention).years }
  claim every method { keeps_expiry_dates(old self, self) }
  claim every method except [begin] {
    every workshop: Workshop {
      @benches_in_use(workshop) <= (old self).benches_in_use(workshop)
    }
  }

pub fn Registry.new(take web: Web) -> Registry { Registry { web, works: Map() } }

// The finished work on an invention, if there is any.
pub fn Registry.discovery(self, invention: Invention) -> read Work? {
  work = try @works.get(invention)
  if work.stage is :underway { none } else { work }
}

pub fn Registry.patent(self, invention: Invention) -> Patent? {
  if @works.get(invention) is some(work) and work.stage is :patented(patent) {
    patent
  } else {
    none
  }
}

// A patent is open to anyone who pays for a licence, which is part of an experiment's price.
pub fn Registry.has_access(self, workshop: Workshop, invention: Invention) -> Bool {
  work = @discovery(invention) else return false
  work.owner == workshop or work.stage is not :secret
}

pub fn Registry.can_begin(self, workshop: Workshop, invention: Invention) -> Bool {
  not @works.has(invention) and @web.plan(invention).needs.all(need => @has_access(workshop, need))
}

pub fn Registry.experiments_of(self, workshop: Workshop) -> List<Invention> {
  Invention.all.filter(invention => {
    @works.get(invention) is some(work) and work.owner == workshop and work.stage is :underway
  })
}

pub fn Registry.benches_in_use(self, workshop: Workshop) -> Int {
  @works.count((_, work) => work.owner == workshop and work.stage is :underway)
}

pub fn Registry.discoveries_of(self, workshop: Workshop) -> List<Invention> {
  Invention.all.filter(invention => @discovery(invention)?.owner == workshop)
}

// Returns false if the invention is taken, or the workshop lacks one of its prerequisites.
pub fn Registry.begin(edit self, workshop: Workshop, invention: Invention, year: Int) -> Bool {
  claim result == (old self).can_begin(workshop, invention)
  claim if result { @works.get(invention)?.owner == workshop } else { identical(self, old self) }
  claim every other: Workshop {
    @benches_in_use(other)
      == (old self).benches_in_use(other) + if result and other == workshop { 1 } else { 0 }
  }

  if not @can_begin(workshop, invention) { return false }
  found = year + @web.plan(invention).years
  @works[invention] = Work { owner: workshop, begun: year, found, stage: :underway }
  true
}

// Ends an experiment whose time has come. What it finds is its owner's secret.
pub fn Registry.finish(edit self, invention: Invention, year: Int) {
  claim @web == old @web
  claim every other: Invention {
    if other == invention
        and (old @works).get(other) is some(work)
        and work.stage is :underway
        and work.found <= year {
      @works.get(other) == Work { ..work, stage: :secret }
    } else {
      @works.get(other) == (old @works).get(other)
    }
  }

  if edit @works.get(invention) is some(work) and work.stage is :underway and work.found <= year {
    work.stage = :secret
  }
}

pub type Disclosure = patent | publish

// Returns false unless the invention is this workshop's secret.
pub fn Registry.disclose(
  edit self,
  workshop: Workshop,
  invention: Invention,
  way: Disclosure,
  year: Int,
) -> Bool {
  claim result == (old self).is_secret_of(workshop, invention)
  claim if not result { identical(self, old self) }
  claim if result {
    every other: Workshop { @has_access(other, invention) }
  }

  claim if result and way == :patent { @patent(invention)?.expires == year + 14 }

  if not @is_secret_of(workshop, invention) { return false }
  @works[invention].stage = match way {
    :patent => :patented(Patent(workshop, year))
    :publish => :published(year)
  }

  true
}

pub fn Registry.is_secret_of(self, workshop: Workshop, invention: Invention) -> Bool {
  @works.get(invention) is some(work) and work.owner == workshop and work.stage is :secret
}

// Returns false unless the seller has a quarter of the patent to spare.
pub fn Registry.hand_over(
  edit self,
  invention: Invention,
  seller: Workshop,
  buyer: Workshop,
) -> Bool {
  claim if not result { identical(self, old self) }

  var patent = @patent(invention) else return false
  if not patent.hand_over(seller, buyer) { return false }
  @works[invention].stage = :patented(patent)
  true
}

// Once a patent's expiry has been stated, nothing moves it.
spec fn keeps_expiry_dates(before: Registry, after: Registry) -> Bool {
  every invention: Invention {
    if before.patent(invention) is some(patent) {
      after.patent(invention)?.expires == patent.expires
    }
  }
}
