// The rules of authority: for each type of deal, who decides it and who has to be consulted.
import json { Json }
import ./chart { Id, Name, Rank }

// JavaScript's readers can still hold the largest amount exactly.
pub type Yen = Int where 0 <= it <= 1_000_000_000_000_000

pub type ProxyRule = forbidden | except_decision | allowed

// What a deal needs if it's worth at least `from_yen`, and less than the next tier's.
pub data Tier { from_yen: Yen, decided_by: Rank, proxies: ProxyRule }

pub type Tiers = List<Tier>
  where 1 <= it.size <= 20 and it[0].from_yen == 0 and rises(it),
    "must start from 0 yen and go up, and a larger deal can't be decided by a lower rank"

fn rises(tiers: [Tier]) -> Bool {
  every later in 0..tiers.size {
    every earlier in 0..later {
      tiers[earlier].from_yen < tiers[later].from_yen
        and tiers[earlier].decided_by.level <= tiers[later].decided_by.level
    }
  }
}

pub data Consultation { department: Id, from_yen: Yen = 0 }
pub type Consultations = List<Consultation> where it.size <= 10

pub data DealType { name: Name, tiers: Tiers, consultations: Consultations = [] }
pub DealType is Json

pub fn DealType.tier(self, amount: Yen) -> Tier {
  @tiers.last_where(tier => tier.from_yen <= amount) else panic("the first tier starts from 0")
}

// The departments that this type of deal has to be shown to, whichever ones its drafter names.
pub fn DealType.consulted(self, amount: Yen) -> List<Id> {
  @consultations.filter(it => it.from_yen <= amount).map(it => it.department)
}
