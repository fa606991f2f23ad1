// The people in the picture. Each is drawn around x = 0.
import ../../share/game { Mood, Surfer }
import ../../share/sight { Figure }
import ../../src/gigs { Member }

// Cuts a name to fit under one place.
pub fn short_name(name: Str) -> Text {
  if name.char_count() <= 9 { name } else { "{name.first_chars(8)}…" }
}

// A face shows what its owner has said, or else their `reaction` to the ending.
pub view Person(member: Member, seat: Int, figure: Figure?, reaction: Mood?, has_arms_up: Bool) {
  live mood = figure?.mood

  <g style.color="hsl({(190 + seat * 83) % 360} 75% 68%)">
    <path class="limb legs" d="M-11 255V290M11 255V290"/>
    if has_arms_up {
      <path class="limb raised" d="M-19 218L-35 190L-28 146M19 218L35 190L28 146"/>
    } else {
      <path class="limb" d="M-20 218L-33 252M20 218L33 252"/>
    }
    <rect x="-23" y="207" width="46" height="58" rx="14" fill="currentColor"/>
    <Face mood={@mood else reaction}/>
    if member.presence != :here { <path class="cap" d="M-20 177a20 18 0 0 1 40 -3h12v5H-20Z"/> }
    if figure?.has_played == true {
      <rect class="face-down" x="-13" y="214" width="26" height="36" rx="4"/>
    }
    if @mood is some(said) {
      <g class="said {said.name}">
        <rect x="-33" y="258" width="66" height="24" rx="12"/>
        <text y="276">{said.name}</text>
      </g>
    }
    <text class="name" class.you={member.is_you} y="325">
      if member.is_you { "You" } else { {short_name(member.name)} }
    </text>
  </g>
}

view Face(mood: Mood?) {
  <circle cy="185" r="20" fill="currentColor"/>
  match mood {
    some(:fresh) => <path class="features" d="M-7 182v3M7 182v3M-9 192q9 11 18 0Z"/>
    some(:tired) => <path class="features" d="M-11 185h7M4 185h7M-6 197q6 -6 12 0"/>
    none => <path class="features" d="M-7 182v3M7 182v3M-6 194q6 4 12 0"/>
  }
}

// Half of how thick each surfer is.
table girth(surfer: Surfer) -> Int {
  :pixie   => 15
  :dex     => 20
  :big_lou => 31
}

// A surfer lies on their back around y = 0, with their head toward the stage.
pub view SurferArt(surfer: Surfer) {
  <g class="afloat {surfer.name}">
    <path class="limb skin" d="M52 -8L36 -36L46 -56"/>
    <path class="limb jeans" d="M-10 0L-62 -22L-112 -8M-10 6L-124 8"/>
    <path class="limb shoes" d="M-117 -6l-5 -18M-131 10l-2 -19"/>
    <rect
      x="-18"
      y={16 - 2 * girth(surfer)}
      width="104"
      height={2 * girth(surfer)}
      rx={girth(surfer)}
      fill="currentColor"
    />
    <path
      class="hair"
      d="M112 -24l20 -12l-2 14l19 -3l-11 14l18 7l-18 7l10 14l-18 -3l0 13l-18 -11Z"
    />
    <circle class="head" cx="108" cy="-4" r="22"/>
    <path class="features" d="M99 -12q-8 8 0 16"/>
    <path class="shades" d="M111 -16v5M111 3v5"/>
    <path class="features" d="M112 -24v40"/>
    <path class="limb skin" d="M66 -4L72 -34L94 -52"/>
  </g>
}
