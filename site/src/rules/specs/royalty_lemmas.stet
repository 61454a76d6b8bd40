// The steps that the prover needs for the claims about royalties and licences.
part of royalty_rules

// Leaving out the player's part of a split leaves each other holder's as it was.
pub proof fn leaving_you_out(
  shares: [Payment],
  payer: Party,
  patent: Patent,
  owed: Int,
  year: Int,
) {
  require is_split(shares, payer, patent, owed, year)
  claim is_split_but_for_you(
    shares.filter(it => it.payee != :workshop(:you)),
    payer,
    patent,
    owed,
    year,
  )
}

// Adding to one device's account leaves every other as it was.
pub proof fn adding_account(before: [Payment], added: [Payment], device: Invention) {
  require every payment in added { is_about(device, payment) }
  claim account_of(device, before + added) == account_of(device, before) + added
  claim every other: Invention {
    if other != device {
      account_of(other, before + added) == account_of(other, before)
    }
  }
}

// The inventor's payments, the copier's and the town's can each be picked out of their sum.
pub proof fn joining_makers(
  inventors: [Payment],
  copiers: [Payment],
  towns: [Payment],
  registry: Registry,
  device: Invention,
  work: Work,
  year: Int,
) {
  require registry.discovery(device) == work
  require inventors.all(it => is_makers(work.owner, device, it))
  require pays_as_maker(inventors, registry, work.owner, device, year)
  require match work.second_maker() {
    some(copier) => copier != work.owner
      and copiers.all(it => is_makers(copier, device, it))
      and pays_as_maker(copiers, registry, copier, device, year)
    none => copiers.is_empty()
  }

  require towns.all(it => it.payer == :town and it.reason == :royalty(device, device))
  require pays_towns_royalty(towns, registry, device, year)
  claim pays_royalties_on(device, inventors + copiers + towns, registry, year)

  spec account = inventors + copiers + towns
  prove inventors.filter(is_towns_royalty).is_empty()
  prove copiers.filter(is_towns_royalty).is_empty()
  prove towns.filter(is_towns_royalty) == towns
  prove every workshop: Workshop {
    account.filter(it => is_makers(workshop, device, it))
      == if workshop == work.owner {
        inventors
      } else if work.second_maker() == workshop {
        copiers
      } else {
        []
      }
  } by {
    prove towns.filter(it => is_makers(workshop, device, it)).is_empty()
    prove inventors.filter(it => is_makers(workshop, device, it))
      == if workshop == work.owner { inventors } else { [] }
    prove copiers.filter(it => is_makers(workshop, device, it))
      == if work.second_maker() == workshop { copiers } else { [] }
  }
}
