// How the tank is laid out when the page opens.
import ./eel { Eel }
import ./layout { Layout }
import ./plane { point }
import ./toy { Toy }

pub fn party() -> Layout {
  Layout {
    eel: Eel.posed(point(660.0, 290.0), 3.05, wave: 0.7),
    toys: [
      Toy { kind: :bulb, number: 0, center: point(480.0, 190.0), angle: 0.2 },
      Toy { kind: :bulb, number: 1, center: point(760.0, 370.0), angle: 0.8 },
      Toy { kind: :bulb, number: 2, center: point(200.0, 250.0), angle: 0.6 },
      Toy { kind: :bulb, number: 3, center: point(420.0, 440.0), angle: -0.2 },
      Toy { kind: :bulb, number: 4, center: point(330.0, 150.0), angle: -0.6 },
      Toy { kind: :bulb, number: 5, center: point(650.0, 130.0), angle: 0.9 },
      Toy { kind: :bulb, number: 6, center: point(230.0, 440.0), angle: -1.0 },
      Toy { kind: :bulb, number: 7, center: point(850.0, 180.0), angle: 0.5 },
      Toy { kind: :spoon, center: point(620.0, 460.0), angle: 2.7 },
      Toy { kind: :marble, number: 0, center: point(110.0, 370.0) },
      Toy { kind: :marble, number: 1, center: point(560.0, 85.0) },
    ],
  }
}
