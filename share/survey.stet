// What an ecologist chooses for a survey, apart from its flights.
import ./method { MinShared }

pub type SurveyName = Text
  where not it.is_blank() and it.char_count() <= 80, "Name the survey, in up to 80 characters."

// A survey pools several flights, and goes by its own `min_shared` in place of theirs.
pub data SurveySettings { name: SurveyName, min_shared: MinShared = 7 }
