// The relatives' faces. Each is drawn round the point (32, 30).
import ./crossword { Standing }
import ./raffle { Relative }

pub type Mood = calm | glad | worried

pub fn mood_for(standing: Standing) -> Mood {
  if standing.is_fault() { :worried } else if standing == :sound { :glad } else { :calm }
}

// The drop is how much shorter they are than the tallest.
pub data Looks { skin: Literal, hair: Literal, clothes: Literal, drop: Int }

pub table looks_of(relative: Relative) -> Looks {
  :grandma    => Looks { skin: "#f0c7a4", hair: "#d5d5de", clothes: "#8d6bb1", drop: 6 }
  :grandpa    => Looks { skin: "#c68d63", hair: "#ecebe6", clothes: "#6f7f4c", drop: 3 }
  :great_aunt => Looks { skin: "#f0c7a4", hair: "#b9a5cf", clothes: "#c9547c", drop: 4 }
  :uncle      => Looks { skin: "#e0ac80", hair: "#8a4a24", clothes: "#d08a2e", drop: 0 }
  :mum        => Looks { skin: "#d9a273", hair: "#3d2a20", clothes: "#2f8c86", drop: 2 }
  :dad        => Looks { skin: "#a9714b", hair: "#2a211c", clothes: "#3f6fb0", drop: 0 }
  :ada        => Looks { skin: "#c68d63", hair: "#4a2c1a", clothes: "#d9483b", drop: 11 }
  :ivy        => Looks { skin: "#c68d63", hair: "#4a2c1a", clothes: "#d9483b", drop: 11 }
  :cousin     => Looks { skin: "#f0c7a4", hair: "#c4622d", clothes: "#56708a", drop: 5 }
  :niece      => Looks { skin: "#8d5a3a", hair: "#2f221c", clothes: "#e2b13c", drop: 6 }
  :baby       => Looks { skin: "#d9a273", hair: "#4a2c1a", clothes: "#8cc3dd", drop: 15 }
  :dog        => Looks { skin: "#dcae6e", hair: "#8b5a2b", clothes: "#c99a58", drop: 15 }
  :cat        => Looks { skin: "#a4a9b3", hair: "#737984", clothes: "#8f95a0", drop: 16 }
}

// A face by itself, to go beside a name.
pub view Cameo(relative: Relative, mood: Mood = :calm) {
  <svg class="cameo" viewBox="9 5 46 46" aria-hidden="true">
    <Head relative={relative} mood={mood}/>
  </svg>
}

pub view Head(relative: Relative, mood: Mood) {
  looks = looks_of(relative)

  <g fill={looks.hair}>
    <Behind relative={relative}/>
    <circle cx="32" cy="30" r="14" fill={looks.skin}/>
    <InFront relative={relative}/>
    <Face mood={mood} is_pet={relative is :dog | :cat}/>
    if relative is :grandma | :grandpa {
      <g class="line thin">
        <circle cx="26.5" cy="30" r="4.3"/>
        <circle cx="37.5" cy="30" r="4.3"/>
        <path d="M30.8 30h2.4"/>
      </g>
    }
  </g>
}

// The hair and ears that the head covers a part of.
view Behind(relative: Relative) {
  match relative {
    :grandma => <path d="M25 13a7 7 0 1 1 14 0zM16 28a16 16 0 1 1 32 0a16 12 0 0 1-32 0"/>
    :grandpa => <path d="M15 28a5 7 0 1 1 10 0a5 7 0 1 1-10 0M39 28a5 7 0 1 1 10 0a5 7 0 1 1-10 0"/>
    :great_aunt => <path d="M20 20a6 6 0 0 0-4 10a5 5 0 0 0 6 8h20a5 5 0 0 0 6-8a6 6 0 0 0-4-10z"/>
    :mum => <path d="M15 29a17 17 0 0 1 34 0l2 17q-19 6-38 0z"/>
    :ada
      | :ivy => <path d="M9 32a5 8 0 1 1 10 0a5 8 0 1 1-10 0M45 32a5 8 0 1 1 10 0a5 8 0 1 1-10 0"/>
    :niece => <circle cx="32" cy="25" r="19"/>
    :cat => <path d="M18 27l0-16l13 7zM46 27l0-16l-13 7z"/>
    :uncle | :dad | :cousin | :baby | :dog => {}
  }
}

view InFront(relative: Relative) {
  match relative {
    :grandma => <path d="M17.5 28a14.5 14 0 0 1 29 0q-9-2-14.5-8q-5.5 6-14.5 8"/>
    :grandpa => <path d="M32 33q-6-1-8 4q5 1 8-1q3 2 8 1q-2-5-8-4"/>
    :great_aunt => {
      <path d="M21 20q0-12 11-12t11 12q9 1 9 4h-40q0-3 9-4" fill="#e8c56a"/>
      <path d="M21 17h22v3.500h-22z" fill="#c9547c"/>
      <circle cx="41" cy="17" r="3.5" fill="#fffdf6"/>
    }
    :uncle => {
      <path d="M18 30q4 6 14 4q10 2 14-4q1 19-14 19t-14-19"/>
      <ellipse cx="32" cy="38" rx="5.5" ry="3.6" fill="#e0ac80"/>
      <path d="M17 23q0-11 15-11t15 8l6 4z" fill="#6b6254"/>
    }
    :mum => <path d="M17 30a15 15 0 0 1 30 0q-7-3-10-10q-6 8-20 10"/>
    :dad => <path d="M17.5 29q-3-16 14.5-16t14.5 16q-2-6-5-7q-10 2-19 0q-3 1-5 7"/>
    :ada | :ivy => {
      <path d="M17.5 29a14.5 14.5 0 0 1 29 0l-4-5h-21z"/>

      // The twins are each other's reversals, down to their bows.
      <path d="M{if relative == :ada { 21 } else { 43 }} 18l-5-3.500v7l10-7v7z" fill="#ffd34e"/>
    }
    :cousin => <path d="M17.5 29l-1-12l5 1l2-7l5 4l4-6l4 6l6-3l0 6l5 0l-1 11l-4-6h-21z"/>
    :niece => <path d="M18 26q14-14 28 0l-1-6q-13-12-26 0z" fill="#e2b13c"/>
    :baby => <path class="line" d="M32 19q-5-4-1-7q4-1 3 3"/>
    :dog => <path d="M24 17q-11 0-11 19q8 5 9-6zM40 17q11 0 11 19q-8 5-9-6z"/>
    :cat => <path class="line thin" d="M22 34l-9-1M22 36.500l-8 2M42 34l9-1M42 36.500l8 2"/>
  }
}

view Face(mood: Mood, is_pet: Bool) {
  <g class="face {mood.name}">
    <circle class="cheek" cx="23" cy="35" r="2.5"/>
    <circle class="cheek" cx="41" cy="35" r="2.5"/>
    if mood == :glad {
      <path class="line" d="M24.5 31q2-3 4 0M35.5 31q2-3 4 0"/>
    } else {
      <circle cx="26.5" cy="30" r="1.5"/>
      <circle cx="37.5" cy="30" r="1.5"/>
    }
    if is_pet { <path d="M29.5 32.500h5l-2.5 3z"/> }
    match mood {
      :calm => <path class="line" d="M29 37.500q3 2 6 0"/>
      :glad => <path d="M27.5 36.500h9a4.5 4.5 0 0 1-9 0" fill="#8c2f27"/>
      :worried => <path class="line" d="M29 39.500q3-3 6 0M24 26.500l4-1.500M40 26.500l-4-1.5"/>
    }
  </g>
}
