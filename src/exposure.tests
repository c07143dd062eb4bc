import ./layout { Layout, Spot }
import ./tank { Tank }

test "two dippers leave calm bands where their paths differ by half a wavelength" {
  var pond = Layout.new()
  pond.lay(:dipper, [Spot { x: 10, y: 15 }, Spot { x: 10, y: 25 }])
  var tank = Tank.new(pond, 15), exposure = Exposure.blank()
  for _ in 0..200 {
    for _ in 0..3 { tank.step() }
    exposure.add_frame(tank.water)
  }

  // The wavelength is 10 tiles. From tile 30,20 the paths are equal, and from 30,8 and 30,32 they
  // differ by 5.
  rough = exposure.roughness(60, 40)
  expect rough > water.per_millimeter / 2
  expect exposure.roughness(60, 17) * 8 < rough and exposure.roughness(60, 64) * 8 < rough
}
