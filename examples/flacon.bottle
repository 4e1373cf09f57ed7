# A flask for 50 mL, with a domed shoulder and a dimple under its base. Sizes are in millimeters.

dimension width = 56 from 30 to 80
dimension depth = 32 from 24 to 50
dimension height = 52 from 45 to 90
dimension shoulder = 8 from 4 to 14
dimension base = 8 from 1 to 15
dimension wall = 3 from 1 to 5

neck_top = height + shoulder + 12

belly = box(width: width, depth: depth, height: height, rounding: 8)
ball = sphere(diameter: 1).move(z: -0.5)
dome = ball.stretch(x: width, y: depth, z: 4 * shoulder).move(z: height - shoulder)
neck = cylinder(diameter: 15, height: neck_top - height, rounding: 1).move(z: height)
dimple = ball.stretch(x: width / 2, y: depth / 2, z: 6)

body = belly + dome + neck - dimple

inner_width = width - 2 * wall
inner_depth = depth - 2 * wall
inner_height = height - base - wall
chamber = box(width: inner_width, depth: inner_depth, height: inner_height, rounding: 8 - wall)
vault = ball.stretch(x: inner_width, y: inner_depth, z: 4 * shoulder - 2 * wall)
bore = cylinder(diameter: 8, height: shoulder + 20).move(z: height - 7)

cavity = chamber.move(z: base) + vault.move(z: height - shoulder) + bore
