import ./fixtures { area, crane_at, crate, points }
import ./steps { Motion, Pose }

fn words_for(motion: Motion) -> List<Text> {
  (areas, cranes) = ([area((390, 90), (410, 110), :landing(25))], [crane_at(300, 100)])
  job = Job { areas, cranes, crane_index: 0, load: crate }
  pose = Pose { bearing: 905, radius: 100 }
  instructions(job, Step { motion, leg: 0, at: Point { x: 400, y: 100 }, pose, height: 25 })
}

test words_for {
  :hook_on          => ["Hook on at 90.5°, 10.0 m out", "From Area 390 at 2.5 m"]
  :hoist(1)         => ["Hoist up 0.1 m to 2.5 m"]
  :hoist(-1)        => ["Hoist down 0.1 m to 2.5 m"]
  :travel(1, 0)     => ["Swing right 0.1° to 90.5°"]
  :travel(-1, 0)    => ["Swing left 0.1° to 90.5°"]
  :travel(0, 1)     => ["Reach out 0.1 m to 10.0 m"]
  :travel(0, -1)    => ["Reach in 0.1 m to 10.0 m"]
  :travel(123, -45) => ["Swing right 12.3° to 90.5°", "and reach in 4.5 m to 10.0 m"]
  :travel(-123, 45) => ["Swing left 12.3° to 90.5°", "and reach out 4.5 m to 10.0 m"]
  :set_down         => ["Hoist down to 2.5 m", "Unhook on Area 390"]
}
