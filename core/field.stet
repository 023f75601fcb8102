// What a strip's type says about each of its fields.

pub type Kind = flag | whole | real | decimal | duration | text | choice(List<Text>)

pub data Field { path: Text, kind: Kind }
