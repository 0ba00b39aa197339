// A plain version of the register, for one season, written from the spec. It calls none of the
// code, and finds a grade by walking back through each lot's parents.

// A grade is a position in this list.
pub const grade_names: List<Text> = ["unfit", "standard", "certified", "base", "initial"]

pub data ModelPlot {
  id: Text,
  owner: Int,
  is_scion: Bool,
  registered: Int,
  seen_grade: Int,
  seen_vines: Int = 10,
  harvested: Int = 0,
  is_sick: Bool = false,
}

pub fn ModelPlot.most(self) -> Int {
  min(@seen_vines, 10) * if @is_scion { 100 } else { 60 }
}

// A lot has a plot if it's a harvest, and otherwise has parents.
pub data ModelLot {
  id: Text,
  owner: Int,
  is_scion: Bool,
  left: Int,
  plot: Int? = none,
  parents: List<Int> = [],
}

pub data ModelBatch {
  id: Text,
  owner: Int,
  parents: List<Int>,
  grafts: Int,
  survivors: Int = 0,
  labels: Int = 0,
  cap: Int = 4,
}

pub data Model {
  plots: List<ModelPlot> = [],
  lots: List<ModelLot> = [],
  batches: List<ModelBatch> = [],
}

pub fn Model.lot_grade(self, at: Int) -> Int {
  plot = @plots[@lots[at].plot else return @lowest(@lots[at].parents)]
  if plot.is_sick or plot.harvested > plot.most() {
    0
  } else {
    min(plot.registered, plot.seen_grade)
  }
}

fn Model.lowest(self, lots: [Int]) -> Int {
  lots.map(at => @lot_grade(at)).min() else panic("a mix has parents")
}

pub fn Model.batch_grade(self, at: Int) -> Int {
  min(@batches[at].cap, @lowest(@batches[at].parents))
}
