// The small trading house that the tests share. Here a person's id is their name.
//
//     head-office  mori, president
//       legal      hara, general manager
//       credit     noda, general manager
//       metals     kato, director
//         steel    ito, general manager, and abe, deputy and proxy
//           plate  suzuki, section chief; ono, supervisor and proxy; and sato, clerk
//           pipe   endo, section chief, and ueda, clerk
import ./authority { Consultation, Consultations, Tier, Tiers, Yen }
import ./changes { Appoint, Change, Merge, OnePost, SetDealType, SetDepartment, SetPost }
import ./chart { Chart, Id, Proxies, Rank }
import ./checks { Deal, Departments }

pub fn department(id: Id, parent: Id?, head: Id) -> Change {
  :set_department(SetDepartment { department: id, name: "The {id} department", parent, head })
}

pub fn post(id: Id, within: Id, rank: Rank, proxies: Proxies = []) -> Change {
  :set_post(SetPost { post: id, title: "The {id}", department: within, rank, proxies })
}

pub fn appoint(id: Id, holder: Str) -> Change { :appoint(Appoint { post: id, holder }) }

pub fn vacate(id: Id) -> Change { :vacate(OnePost { post: id }) }

pub fn abolish(id: Id) -> Change { :abolish_post(OnePost { post: id }) }

pub fn merge(id: Id, into: Id) -> Change { :merge(Merge { department: id, into }) }

pub const million = 1_000_000

pub const sales_tiers: List<Tier> = [
  Tier { from_yen: 0, decided_by: :section_chief, proxies: :allowed },
  Tier { from_yen: 10 * million, decided_by: :general_manager, proxies: :except_decision },
  Tier { from_yen: 100 * million, decided_by: :director, proxies: :except_decision },
  Tier { from_yen: 1_000 * million, decided_by: :president, proxies: :forbidden },
]

pub const credit_check = Consultation { department: "credit", from_yen: 50 * million }

pub fn sales_rules(consultations: Consultations, tiers: Tiers = sales_tiers) -> Change {
  :set_deal_type(SetDealType { deal_type: "sale", name: "Sales", tiers, consultations })
}

// A sale by the plate section.
pub fn sale(amount_yen: Yen) -> Deal { Deal { deal_type: "sale", amount_yen, department: "plate" } }

// Every loan goes to the president. The house has no such rules until a test adds them.
pub fn loan_rules() -> Change {
  tier = Tier { from_yen: 0, decided_by: :president, proxies: :except_decision }
  :set_deal_type(SetDealType { deal_type: "loan", name: "Loans", tiers: [tier] })
}

// A loan by the plate section.
pub fn loan(involves: Departments = []) -> Deal {
  Deal { deal_type: "loan", amount_yen: million, department: "plate", involves }
}

// Each person, with the post that they start in.
pub const staff: List<(Text, Id)> = [
  ("mori", "president"),
  ("hara", "legal-manager"),
  ("noda", "credit-manager"),
  ("kato", "metals-director"),
  ("ito", "steel-manager"),
  ("abe", "steel-deputy"),
  ("suzuki", "plate-chief"),
  ("ono", "plate-supervisor"),
  ("sato", "plate-clerk"),
  ("endo", "pipe-chief"),
  ("ueda", "pipe-clerk"),
]

pub fn founding() -> List<Change> {
  structure: List<Change> = [
    department("head-office", none, "president"),
    post("president", "head-office", :president),
    department("legal", "head-office", "legal-manager"),
    post("legal-manager", "legal", :general_manager),
    department("credit", "head-office", "credit-manager"),
    post("credit-manager", "credit", :general_manager),
    department("metals", "head-office", "metals-director"),
    post("metals-director", "metals", :director),
    department("steel", "metals", "steel-manager"),
    post("steel-manager", "steel", :general_manager, ["steel-deputy"]),
    post("steel-deputy", "steel", :deputy_manager),
    department("plate", "steel", "plate-chief"),
    post("plate-chief", "plate", :section_chief, ["plate-supervisor"]),
    post("plate-supervisor", "plate", :supervisor),
    post("plate-clerk", "plate", :staff),
    department("pipe", "steel", "pipe-chief"),
    post("pipe-chief", "pipe", :section_chief),
    post("pipe-clerk", "pipe", :staff),
    sales_rules([credit_check]),
  ]

  structure + staff.map(((name, id)) => appoint(id, name))
}

// The house's chart once these changes have been made.
pub fn after(later: [Change]) -> Chart {
  changes.applied(changes.applied(Chart {}, founding()), later)
}
