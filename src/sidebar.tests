import ./props { props }
import ./puppet { Puppet }
import ./stage { Pose }
import ./story

test "the story's refusals fit, even with all four others in the way" {
  cast = story.quarrel_and_embrace().start.puppets
  expect notice_text(:place_taken([0, 1, 2, 3]), "tree", cast)
    == "Move the woman, man, bolt and heart aside with ←→↑↓ to hang the tree."
  for picked, hung in cast {
    everyone: List<Size> = [0, 1, 2, 3, 4]
    text = notice_text(:place_taken(everyone.filter(i => i != picked)), hung.puppet.name, cast)
    expect tui.wrap([Run { text }], width).size <= 5
  }
}

// No prop is wide enough to overlap four others.
test "a refusal that names any three props fits under a title of two lines, with the legend" {
  cast = props.map(prop => Hung {
    puppet: Frozen.of(Puppet.new(prop.name, prop.lift, prop.drawing)),
    pose: Pose { rail: :far, left: 0 },
  })

  picked = each(0..props.size)
  for first in 0..cast.size {
    for second in 0..cast.size {
      for third in 0..cast.size {
        if Set.of([picked, first, second, third]).size < 4 { continue }  // No cast repeats a prop.
        text = notice_text(:place_taken([first, second, third]), props[picked].name, cast)
        expect tui.wrap([Run { text }], width).size <= 4
      }
    }
  }
}
