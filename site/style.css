@import "stet/look";
@import "./styles/base.css";
@import "./styles/street.css";
@import "./styles/welcome.css";
@import "./styles/frame.css";
@import "./styles/riders.css";
@import "./styles/favors.css";
@import "./styles/pouch.css";
@import "./styles/evening.css";
@import "./styles/stories.css";
@import "./styles/regulars.css";
@import "./styles/ending.css";
@import "./styles/dialogs.css";

@palette { color: #b97f00; gray: warm; buttons: ink }
