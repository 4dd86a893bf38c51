// The project that a first visitor sees. It has some of every kind of finding left to work on.
import ./clause { Clause }
import ./project { Program, Project }

const news = Program {
  name: "Evening News",
  transcript: """
    0:00.5 Good evening from seven oaks,
    0:02.6 where last night’s storm has closed the high street.
    0:06.2 The wind brought down seven oaks beside the cricket ground,
    0:10.0 and seven oaks counsel says repairs will take a week.
    0:14.0 Trains from ton bridge to made stone are not running,
    0:17.8 and the road to ton bridge
    0:20.4 wells is under water.
    0:22.3 In seven oaks wheeled, a crane is lifting a forty ton bridge back into place.
    0:28.0 Waves have damaged deal Pier,
    0:30.0 and engineers will deal with it tomorrow.
    0:33.0 Schools in made stone and seven oaks reopen on Monday.
    """,
  corrected: """
    Good evening from Sevenoaks, where last night’s storm has closed the high street.
    The wind brought down seven oaks beside the cricket ground,
    and Sevenoaks council says repairs will take a week.
    Trains from Tonbridge to Maidstone are not running,
    and the road to Tunbridge Wells is under water.
    In Sevenoaks Weald, a crane is lifting a forty ton bridge back into place.
    Waves have damaged Deal Pier, and engineers will deal with it tomorrow.
    Schools in Maidstone and Sevenoaks reopen on Monday.
    """,
}

const garden = Program {
  name: "Garden Hour",
  transcript: """
    0:00.5 We planted seven oaks along the drive,
    0:03.3 and they need, um, a great deal of water.
    0:07.0 This roughly made stone trough came from a yard in made stone,
    0:11.6 and the roses from a nursery near seven oaks.
    0:15.3 My counsel is to, um, prune them hard.
    """,
  corrected: """
    We planted seven oaks along the drive, and they need a great deal of water.
    This roughly made stone trough came from a yard in Maidstone,
    and the roses from a nursery near Sevenoaks.
    My counsel is to prune them hard.
    """,
}

const sport = Program {
  name: "Saturday Sport",
  transcript: """
    0:00.5 A late penalty gave deal Town the win at seven oaks.
    0:04.8 Their striker has signed a new deal.
    0:08.0 Elsewhere, ton bridge wells drew with ton bridge Angels,
    0:11.5 and made stone lost at home to graves end.
    """,
  corrected: """
    A late penalty gave Deal Town the win at Sevenoaks.
    Their striker has signed a new deal.
    Elsewhere, Tunbridge Wells drew with Tonbridge Angels,
    and Maidstone lost at home to Gravesend.
    """,
}

pub const kent = Project {
  programs: [news, garden, sport],
  clauses: [
    Clause {
      id: 1,
      heard: "seven oaks",
      replacement: "Sevenoaks",
      programs: [news.name, sport.name],
    },
    Clause { id: 2, heard: "seven oaks wheeled", replacement: "Sevenoaks Weald" },
    Clause { id: 3, heard: "ton bridge", replacement: "Tonbridge", never_after: ["ten", "forty"] },
    Clause { id: 4, heard: "ton bridge wells", replacement: "Tunbridge Wells" },
    Clause { id: 5, heard: "deal", replacement: "Deal", only_before: ["pier", "town"] },
    Clause { id: 6, heard: "um", replacement: "" },
  ],
  limit: 900,
}

// The sample opens at a moment when "seven oaks" is being held, which shows what the page is about.
pub const opening_time = 2200
