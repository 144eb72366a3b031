// What the tests share when they run the real main on a simulated machine.
import server/scenarios { CommandResult }
import ./main

// Runs the scene with these stars in stars.csv.
pub fn with_tool(stars: Str, scene: fn()) {
  scenarios.run(main.main, autostart: false, files: [("stars.csv", stars)], scene)
}

// How a run ends if it prints nothing but this message.
pub fn refusal(exit_code: u8, message: Str) -> CommandResult {
  CommandResult { exit_code, stderr: "mock-survey: {message}\n" }
}

// The options that keep these names, which have commas between them.
pub fn keeping(names: Str) -> Text { names.split(',').map(name => "--keep {name}").join(" ") }

pub const no_noise =
  "--position-error 0 --parallax-error 0 --magnitude-error 0 --motion-error 0 --velocity-error 0"

pub const star_columns = "x,y,z,vx,vy,vz,luminosity"
pub const catalog_columns = "id,l,b,parallax,magnitude,pm_l,pm_b,radial_velocity"

pub const three_stars = """
  x,y,z,vx,vy,vz,luminosity
  -7,1,0.5,20,230,10,2
  -6,-2,-0.5,-15,210,-20,0.001
  2,3,0.25,5,-150,0,400

  """

pub const three_stars_report = """
  Stars                        3
    cataloged                  2  66.67%
    missed: at the observer    0   0.00%
    missed: outside the field  0   0.00%
    missed: too bright         0   0.00%
    missed: too faint          1  33.33%
    missed: hidden by dust     0   0.00%

  True averages             all stars  cataloged   missed      bias
    distance (kpc)             5.0957     6.1343   3.0183   +1.0387  +20.4%
    height |z| (kpc)           0.4167     0.3750   0.5000   -0.0417  -10.0%
    luminosity (Suns)        134.0003   201.0000   0.0010  +66.9997  +50.0%
    apparent magnitude        19.2318    16.1424  25.4106   -3.0894
    extinction (mag)           1.4547     1.8412   0.6818   +0.3865  +26.6%
    proper motion (mas/yr)     4.4315     4.8823   3.5299   +0.4508  +10.2%
    radial velocity (km/s)   -36.7108   -59.5124   8.8923  -22.8016
    relative speed (km/s)    154.7131   206.4279  51.2835  +51.7148  +33.4%

  """

pub const zero_byte = "found a zero byte, so the file is damaged or isn't plain text"
