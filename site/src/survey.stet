// A design together with all that's worked out from it. The page takes its verdict, drawing, plan
// and tables from one of these, so that they speak of one plant.
import ./blueprint { is_built_to }
import ./design { Design }
import ./pipework { build }
import ./plant { Plant }
import ./review { Review, is_review_of, review_plant }
import ./schedule { Entry, entries_for, lists_each_valve_once, reports }

pub type Survey {
  pub readonly design: Design,
  pub readonly plant: Plant,
  pub readonly review: Review,
  pub readonly entries: List<Entry>,
}
  claim is_built_to(@design, @plant)
  claim is_review_of(@plant, @review)
  claim @entries.size == @review.repairs.size
    and every index, entry in @entries { reports(@plant, @review.repairs[index], entry) }
  claim lists_each_valve_once(@plant, @entries)

pub fn Survey.new(design: Design) -> Survey {
  claim result.design == design

  plant = build(design)
  review = review_plant(plant)
  entries = entries_for(plant, review.repairs)
  Survey { design, plant, review, entries }
}
