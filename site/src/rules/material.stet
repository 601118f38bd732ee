// What the tank is filled with, and how easily current crosses from one thing to the next.

// Skin is the eel's rubbery body, between its head and its tail.
pub table Material | conductivity: Int {
  water            | 100
  metal            | 30_000
  glass            | 0
  skin             | 0
}

pub type Conductance = Int where 0 <= it <= 30_000

// The link between two neighboring cells is half of one and half of the other, in series.
pub fn conductance(from: Material, to: Material) -> Conductance {
  claim (result == 0) == (from is :glass | :skin or to is :glass | :skin)

  if from.conductivity == 0 or to.conductivity == 0 { return 0 }
  2 * from.conductivity * to.conductivity / (from.conductivity + to.conductivity)
}

claim every from: Material {
  every to: Material { conductance(from, to) == conductance(to, from) }
}

// Metal is always an easier way on than water is.
claim conductance(:water, :metal) > conductance(:water, :water)
claim conductance(:metal, :metal) >= 100 * conductance(:metal, :water)
