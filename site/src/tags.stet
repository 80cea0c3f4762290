// The tags that words carry. They're all that the date knows about a word.

// A shared place or use says more about two words than a shared color does, so it weighs more.
pub table Kind | title: Str | weight: Int {
  place        | "Places"   | 4
  use          | "Uses"     | 4
  color        | "Colors"   | 2
  mood         | "Moods"    | 3
}

pub table Tag  | kind: Kind {
  seaside      | :place
  ocean        | :place
  tropics      | :place
  river        | :place
  forest       | :place
  mountains    | :place
  desert       | :place
  arctic       | :place
  farm         | :place
  garden       | :place
  sky          | :place
  space        | :place
  city         | :place
  road         | :place
  cafe         | :place
  kitchen      | :place
  home         | :place
  bedroom      | :place
  school       | :place
  workshop     | :place
  stage        | :place
  fairground   | :place
  stadium      | :place
  castle       | :place
  eating       | :use
  snacking     | :use
  drinking     | :use
  cooking      | :use
  wearing      | :use
  traveling    | :use
  flying       | :use
  swimming     | :use
  exploring    | :use
  music        | :use
  dancing      | :use
  playing      | :use
  sport        | :use
  art          | :use
  learning     | :use
  storytelling | :use
  messaging    | :use
  building     | :use
  growing      | :use
  washing      | :use
  resting      | :use
  waking       | :use
  warming      | :use
  cooling      | :use
  lighting     | :use
  sheltering   | :use
  protecting   | :use
  hunting      | :use
  petting      | :use
  watching     | :use
  celebrating  | :use
  giving       | :use
  red          | :color
  orange       | :color
  yellow       | :color
  green        | :color
  blue         | :color
  purple       | :color
  pink         | :color
  brown        | :color
  black        | :color
  white        | :color
  silver       | :color
  gold         | :color
  cozy         | :mood
  calm         | :mood
  lazy         | :mood
  romantic     | :mood
  dreamy       | :mood
  nostalgic    | :mood
  cheerful     | :mood
  silly        | :mood
  fancy        | :mood
  busy         | :mood
  curious      | :mood
  daring       | :mood
  fierce       | :mood
  spooky       | :mood
  mysterious   | :mood
  lonely       | :mood
}

pub fn tags_of(kind: Kind) -> List<Tag> { Tag.all.filter(tag => tag.kind == kind) }
