// A hoop's ticket lights up when the hoop is worth a nap.
import ../rules/hoops { Hoop }
import ../rules/show { Show }
import ../rules/verdict
import ./ringmaster

pub fn is_lit(hoop: Hoop, show: Show) -> Bool {
  // The light always agrees with what the player hears.
  spec is_cheered = ringmaster.remark(show) == "Up they go, through the {hoop.title} hoop!"
  claim result == (show.cat.heat >= 12 * hoops.figure(hoop) or is_cheered)

  hoop.is_warm_enough(show.cat.heat) or verdict.is_cheered(hoop, show)
}
