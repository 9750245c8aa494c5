// A starting point for a first proposal: one seven-year rotation, whose points add up to 100.
import messages { translate }
import ../../share/standing { Points }
import ../../src/terms { Job, Terms }

pub fn typical_terms(first_year: Int) -> Terms {
  // Each has its title, the trees' age in years and its points.
  plan: List<(Text, Int, Points)> = [
    (translate("Soil preparation"), 0, 9),
    (translate("Seedlings"), 0, 10),
    (translate("Planting"), 0, 9),
    (translate("Ant control"), 0, 4),
    (translate("Weeding"), 0, 6),
    (translate("Fertilizing"), 1, 9),
    (translate("Weeding"), 1, 5),
    (translate("Firebreaks"), 1, 2),
    (translate("Firebreaks"), 2, 2),
    (translate("Firebreaks"), 3, 2),
    (translate("Firebreaks"), 4, 2),
    (translate("Firebreaks"), 5, 2),
    (translate("Felling and hauling"), 6, 13),
  ]

  var jobs = List<Job>()
  for id, (title, age, points) in plan {
    jobs.push(Job { id, title, year: first_year + age, points })
  }

  Terms { land_points: 25, minimum_share: 30, jobs }
}
