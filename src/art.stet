// The drawings. Each part of a face is drawn around the point (0, 0), with y running downward.
import markup
import ./expression { Eyes }
import ./lettering
import ./sounds { Shape }

// Each mouth fits within 60 units to either side, and 45 above and below.
pub fn mouth(shape: Shape) -> Html {
  match shape {
    :rest => """
      <path d="M-27-6Q0 14 27-6" fill="none"/>
      """
    :closed => """
      <path d="M-31-1Q-12-11 0-7Q12-11 31-1Q0 17-31-1Z" fill="#d9646c" stroke-width="3"/>
      <path d="M-31-1Q0 2 31-1M-34-6Q-37-1-34 4M34-6Q37-1 34 4" fill="none"/>
      """
    :open => """
      <path d="M-29-13Q0-21 29-13C31 46-31 46-29-13Z" fill="#6b1d2c"/>
      <g stroke="none">
        <path d="M-22-13Q0-18 22-13L20-6H-20Z" fill="#fff"/>
        <path d="M-16 23Q0 5 16 23Q0 35-16 23Z" fill="#f0838c"/>
      </g>
      """
    :ajar => """
      <path d="M-28-9Q0-14 28-9C23 23-23 23-28-9Z" fill="#6b1d2c"/>
      <g stroke="none">
        <path d="M-21-8Q0-11 21-8L19-3H-19Z" fill="#fff"/>
        <path d="M-12 10Q0 2 12 10Q0 16-12 10Z" fill="#f0838c"/>
      </g>
      """
    :wide => """
      <path d="M-40-11Q0-7 40-11C30 22-30 22-40-11Z" fill="#6b1d2c"/>
      <path d="M-35-8Q0-5 35-8L31-1Q0 2-31-1ZM-20 7H20Q0 16-20 7Z" fill="#fff" stroke="none"/>
      """
    :round => """
      <ellipse cy="4" rx="18" ry="21" fill="#6b1d2c"/>
      <path d="M-10 18Q0 7 10 18Q0 28-10 18Z" fill="#f0838c" stroke="none"/>
      """
    :pucker => """
      <ellipse cy="1" rx="15" ry="14" fill="#d9646c" stroke-width="3"/>
      <ellipse cy="1" rx="6" ry="6" fill="#6b1d2c" stroke-width="2"/>
      """
    :teeth => """
      <path d="M-29-9Q0-13 29-9Q33 10 0 11Q-33 10-29-9Z" fill="#fff"/>
      <path d="M-28-1Q0 2 28-1" fill="none" stroke-width="2"/>
      """
    :bite => """
      <path d="M-26-4Q0 24 26-4Z" fill="#d9646c" stroke-width="3"/>
      <path d="M-16-9V2Q0 5 16 2V-9M0-9V3" fill="#fff" stroke-width="2"/>
      <path d="M-29-4Q0-16 29-4" fill="none"/>
      """
    :tongue => """
      <path d="M-27-11Q0-17 27-11C27 32-27 32-27-11Z" fill="#6b1d2c"/>
      <g stroke="none">
        <path d="M-21-10Q0-14 21-10L19-4H-19Z" fill="#fff"/>
        <path d="M-13 15C-13-13 13-13 13 15Q0 23-13 15Z" fill="#f0838c"/>
      </g>
      <path d="M0 3V13" stroke="#c4515e" stroke-width="2"/>
      """
  }
}

pub data Look { skin: Text, hair: Text, shirt: Text, style: HairStyle }

pub type HairStyle = bob | spikes | curls | bun

const skins: List<Text> = ["#f6c9a0", "#d9a066", "#b57a50", "#fbd9c0", "#c98d5e"]
const hairs: List<Text> = ["#a8482a", "#3d2f2a", "#2a2430", "#dba63f", "#6e4526", "#9aa0ab"]

const shirts: List<Text> = [
  "#e8604c", "#3f8fd2", "#f2b632", "#4fae78", "#9068c4", "#ef8fb3", "#2fb3b8",
]

// The lists differ in length, so that hundreds of faces each look different.
pub fn look(place: Size) -> Look {
  Look {
    skin: skins[place % skins.size],
    hair: hairs[place % hairs.size],
    shirt: shirts[place % shirts.size],
    style: HairStyle.all[place % HairStyle.all.size],
  }
}

fn hair_behind(style: HairStyle) -> Html {
  match style {
    :bob => `<path d="M-108 70C-150-180 150-180 108 70Q104 88 60 84H-60Q-104 88-108 70Z"/>`
    :spikes => ""
    :curls => """
      <path d="M-90 30A32 32 0 0 1-106-28A34 34 0 0 1-78-86A36 36 0 0 1-26-116A36 36 0 0 1 26-116
        A36 36 0 0 1 78-86A34 34 0 0 1 106-28A32 32 0 0 1 90 30Z"/>
      """
    :bun => `<circle cy="-108" r="28"/>`
  }
}

fn hair_in_front(style: HairStyle) -> Html {
  match style {
    :bob => `<path d="M-93-14C-98-136 98-136 93-14Q78-66 28-80Q-60-84-93-14Z"/>`
    :spikes => """
      <path d="M-91-18L-96-72L-76-74L-72-108L-46-100L-28-128L-6-108L20-130L34-104L66-114L70-82L94-76
        L91-18Q80-64 56-72Q0-84-56-72Q-80-64-91-18Z"/>
      """
    :curls => """
      <path d="M-84-46C-70-122 70-122 84-46Q62-48 58-72Q36-62 22-80Q0-66-22-80Q-36-62-58-72
        Q-62-48-84-46Z" stroke="none"/>
      """
    :bun => `<path d="M-92-16C-96-132 96-132 92-16Q74-76 0-84Q-74-76-92-16Z"/>`
  }
}

// The shoulders, head and hair, without the features.
pub fn head(look: Look) -> Html {
  """
    <path d="M-100 200C-100 120-60 112 0 112S100 120 100 200Z" fill="{look.shirt}"/>
    <g fill="{look.hair}">{hair_behind(look.style)}</g>
    <g fill="{look.skin}">
      <path d="M-24 85V116Q0 138 24 116V85Z"/>
      <circle cx="-91" cy="8" r="15"/><circle cx="91" cy="8" r="15"/>
      <ellipse rx="91" ry="99"/>
    </g>
    <g fill="{look.hair}">{hair_in_front(look.style)}</g>
    """
}

pub fn nose_and_cheeks() -> Html {
  """
    <path d="M-8 17Q0 25 8 17" fill="none" stroke-width="3"/>
    <g fill="#f06a6a" stroke="none" opacity=".3">
      <ellipse cx="-57" cy="24" rx="14" ry="9"/><ellipse cx="57" cy="24" rx="14" ry="9"/>
    </g>
    """
}

pub fn eye_whites() -> Html {
  """
    <g fill="#fff" stroke-width="3">
      <ellipse cx="-33" rx="19" ry="20"/><ellipse cx="33" rx="19" ry="20"/>
    </g>
    """
}

pub fn pupils() -> Html {
  """
    <g stroke="none">
      <circle cx="-33" cy="1" r="9" fill="#33262b"/><circle cx="-30" cy="-2" r="3" fill="#fff"/>
      <circle cx="33" cy="1" r="9" fill="#33262b"/><circle cx="36" cy="-2" r="3" fill="#fff"/>
    </g>
    """
}

// The lids cover the whites and the pupils, and take their color from the group around them.
pub fn lids(eyes: Eyes) -> Html {
  match eyes {
    :open => ""
    :half => """
      <path d="M-52 1A19 21 0 0 1-14 1ZM52 1A19 21 0 0 0 14 1Z" stroke-width="3"/>
      """
    :shut => """
      <g stroke="none"><circle cx="-33" r="23"/><circle cx="33" r="23"/></g>
      <path d="M-51 2Q-33 16-15 2M51 2Q33 16 15 2" fill="none"/>
      """
  }
}

pub fn brows() -> Html {
  `<path d="M-50 2Q-35-6-19-1M50 2Q35-6 19-1" fill="none" stroke-width="5"/>`
}

pub fn balloon(text: Str) -> Html {
  """
    <path d="M-114-34H114Q134-34 134-14V0Q134 20 114 20H62L38 42L42 20H-114Q-134 20-134 0V-14
      Q-134-34-114-34Z" fill="#fff" stroke-width="3"/>
    {lettering.draw(text, :normal, room: lettering.balloon_room, y: 0, color: "#33262b")}
    """
}
