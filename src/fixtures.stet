// The sides for a match that hasn't been played yet: "Ada, Cy vs Ben, Dev".

// Yours is the home side.
pub data Fixture { home: List<Text>, away: List<Text> }

pub fn Fixture.summary(self) -> Text { "{@home.join(", ")} vs {@away.join(", ")}" }

pub fn Fixture.headline(self) -> Text { "Fixture: {@summary()}" }
