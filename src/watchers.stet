// Who can see the walker, or which rival is in the way.
import ./rivals { Field, Rival }
import ./sight { Sight }
import ./track { Judge }

pub type Exposure = blind_spot | screened(Judge, Rival) | in_sight(Judge)

// Who could see a walker who has taken this many steps at this time.
pub fn exposure(field: Field, steps: Size, time: Duration) -> Exposure {
  spec scene = field.scene(steps, time)
  claim never panics

  // It agrees with each judge's own sight, which is what decides a warning.
  claim every judge: Judge {
    judge.sight_of(scene) == match result {
      :in_sight(watcher) if watcher == judge => Sight.clear
      :screened(watcher, _) if watcher == judge => :screened
      else => :out_of_view
    }
  }

  // The rival who's named is on the track, and in that judge's way.
  claim if result is :screened(judge, rival) {
    field.position(rival, time) is some(body)
      and sight.blocks(body, judge.viewpoint().eye, scene.walker)
  }

  walker = field.walker_spot(steps)
  judge = track.judge_facing(walker) else return :blind_spot
  cover = Rival.all.first_where(rival => {
    field.position(rival, time) is some(body) and sight.blocks(body, judge.viewpoint().eye, walker)
  })

  if cover is some(rival) { :screened(judge, rival) } else { :in_sight(judge) }
}
