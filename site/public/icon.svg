<svg xmlns="http://www.w3.org/2000/svg" viewBox="0 0 32 32"><rect x="2" y="4" width="28" height="22" rx="5" fill="#ffc20e"/><path d="M6 8h20v7H6zM2 18h28v2H2zm0 3h28v2H2zM5 26h6v4H5zm16 0h6v4h-6z" fill="#1b1714"/></svg>
