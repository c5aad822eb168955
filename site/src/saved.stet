// The glossary and the learner's records, which are kept in the browser and shared by its tabs.
import storage
import ./rules/sample { sample_glossary }

live glossary_slot = storage.slot("glossary", sample_glossary(), area: :unsent)

pub live glossary = @glossary_slot.value
