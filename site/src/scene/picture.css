.scene {
  display: block;
  width: 100%;
  user-select: none;
  --zenith: #8fcdf0;
  --horizon: #dff2f7;
  --light: #fff6e6;
  --trim: 68%;
  --pane: #b5d5e6;
  --lettering: #33243a;
  --asphalt: #6f6d7e;
}
