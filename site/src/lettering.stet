// Outcomes are lettered, so that people can talk about them.

pub fn letter(position: Int) -> Text { "{Char(u8('A' + position))}" }

pub view Letter(position: Int) {
  <span class="letter" aria-hidden="true">{letter(position)}</span>
}
