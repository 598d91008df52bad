import ./record { Catch, Record }
import ./version { Version }

test "rows follow the lists of names, and only cells that need it are quoted" {
  catches: List<Catch> = [
    Catch { fisher: 2, species: 1, weight: 4 },
    Catch { fisher: 0, species: 1, weight: 999.99 },
    Catch { fisher: 0, species: 0, weight: 0.01 },
    Catch { fisher: 0, species: 1, weight: 999.99 },
  ]

  versions = catches.map(landed => Version.landing(Record { phone: 1, serial: 1, landed }))
  day = Day {
    fishers: ["Das, Gopal", "Jamal", "Babul Mia"],
    species: ["rui", `"boal"`],
    entries: [],
  }

  expect text(Tally(versions), day).lines() == [
    "fisher,species,catches,kg",
    `"Das, Gopal",rui,1,0.01`,
    `"Das, Gopal","""boal""",2,1999.98`,
    `Babul Mia,"""boal""",1,4.00`,
  ]
}
