// Layouts that several modules' tests share.
import ./layout { Layout }

pub const garden_json: Str = embed "../layouts/garden.json"

pub fn garden() -> Layout { Layout.parse(garden_json) }
