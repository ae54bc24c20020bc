@import "stet/look";
@import "./styles/base.css";
@import "./styles/street.css";
@import "./styles/welcome.css";

@palette { color: #b97f00; gray: warm; buttons: ink }
