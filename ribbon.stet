// Fits a tall toolbar to its width, by restacking each group's buttons into short columns, removing
// captions and finally folding whole groups into menus.

pub module
