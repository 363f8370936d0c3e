// The rules, with a comic strip for each.
import widgets/shortcuts
import ../art/clay { Slab }
import ../art/figure { Figure }
import ../art/marks { HeadingMark }
import ../keys
import ../story/cast { Person }
import ../story/pose { Pose }

const waving = Pose { facing: :east, mood: :delighted, arm: :waving }

pub view Help() {
  <div class="comic">
    <Strip
      people={[
        (:gwen, waving),
        (:you, Pose { facing: :west, mood: :frozen, arm: :stuck }),
        (:femi, Pose { ..waving, facing: :west }),
      ]}
    >
      <strong>"She meant Femi. "</strong>"And the whole party saw you wave back."
    </Strip>
    <Strip
      people={[
        (:you, waving),
        (
          :clive,
          Pose {
            facing: :west,
            mood: :mortified,
            arm: :wilting,
            looks_behind: true,
            is_pink: true,
          },
        ),
        (:oona, Pose { facing: :south }),
      ]}
    >
      <strong>"Pass it on. "</strong>
      "Wave at a guest who faces you, with someone anywhere in line behind them."
    </Strip>
    <Strip
      people={[
        (:you, Pose { facing: :east, mood: :frozen }),
        (:keith, Pose { facing: :west, mood: :talking }),
      ]}
    >
      <strong>"Nobody behind them? "</strong>"They come over to chat, and you're finished."
    </Strip>
  </div>
  <ul>
    <li>
      "The blue beam is where a guest is looking. You can wave over low furniture, but not through tall furniture or another guest."
    </li>
    <li>
      "The pink arrow is where they'll shuffle. A dotted arrow is where they'd rather go, if nobody were there. A cross means that they're wedged in."
    </li>
    <li>
      "Once everyone is pink, you can squeeze past them and leave by the door. A pink guest can be fooled again, but you earn a star if everybody waves only once."
    </li>
    <li>
      "Stuck? Send one home lets you practice the room with one guest fewer, if it can be solved without them. Practice earns no star, and isn't saved."
    </li>
  </ul>
  <div class="comic newcomers">
    <Strip
      people={[
        (:you, waving),
        (:priya, Pose { ..waving, facing: :west }),
        (:waiter, Pose { facing: :east, mood: :aloof }),
      ]}
    >
      <strong>"The waiter "</strong>
      "isn't a witness, and ignores a wave. He gets in the way like a guest, and counts as someone behind. "
      "After each fooled guest's shuffle, he goes one square the way his chevrons point. If anything is there, even you, he turns right round instead."
    </Strip>
    <Strip
      people={[
        (:priya, Pose { facing: :south, mood: :mortified, is_pink: true }),
        (:maureen, Pose { facing: :west, is_nosy: true }),
        (:tariq, Pose { facing: :south, is_nosy: true }),
      ]}
    >
      <strong>"Nosy guests "</strong>
      "have opera glasses and a plume. After the shuffle and the waiter's move, they turn to face whoever was fooled, and their arrow turns too. "
      "That takes the same row or column, with nobody and nothing tall between. They do it even when they're pink."
    </Strip>
  </div>
  <details>
    <summary>"Keys"</summary>
    <shortcuts.Sheet commands={keys.commands}/>
  </details>
}

view Strip(people: List<(Person, Pose)>, children: view()) {
  <figure>
    <svg viewBox="0 -156 270 184" aria-hidden="true">
      for i in 0..3 {
        <Slab x={i * 90 + 2} y={-26} width={86} height={48} color="#dcc59b"/>
      }
      for i, (person, pose) in people key i {
        <g transform="translate({i * 85 + 50} 0)">
          <Figure person={person} pose={pose}/>
          if person == :waiter { <HeadingMark way={pose.facing}/> }
        </g>
      }
    </svg>
    <figcaption>children()</figcaption>
  </figure>
}
