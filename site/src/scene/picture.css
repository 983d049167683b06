.scene {
  display: block;
  width: 100%;
  user-select: none;
  --zenith: #8fcdf0;
  --horizon: #dff2f7;
  --light: #fff6e6;
  --trim: 68%;
  --pane: #b5d5e6;
  --lettering: #33243a;
  --asphalt: #6f6d7e;
}

.scene.night {
  --zenith: #191540;
  --horizon: #c2607a;
  --light: #1d1838;
  --trim: 22%;
  --pane: #e8b765;
  --lettering: #f6ecff;
  --asphalt: #312d48;
}
