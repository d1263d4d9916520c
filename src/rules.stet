// The rules that claims are about, stated from the sections' own records. None of this is built,
// and none of it calls the code that it judges.
import ./citation { Citation }
import ./status { Act, History }
import ./title { Section }

pub spec fn sections_of(titles: [List<Section>]) -> [Section] { titles.flat_map(title => title) }

pub spec fn repeals_of(all: [Section], cited: Citation) -> [Act] {
  all.filter(act => act.repeals.has(cited)).map(act => Act { by: act.citation, date: act.enacted })
}

pub spec fn revivals_of(all: [Section], cited: Citation) -> [Act] {
  all.filter(act => act.revives.has(cited)).map(act => Act { by: act.citation, date: act.enacted })
}

// A history has its section's own dates, and every act that names the section, and no others.
pub spec fn is_history_of(all: [Section], section: Section, history: History) -> Bool {
  history.enacted == section.enacted
    and history.sunset == section.sunset
    and history.repeals == repeals_of(all, section.citation)
    and history.revivals == revivals_of(all, section.citation)
}
