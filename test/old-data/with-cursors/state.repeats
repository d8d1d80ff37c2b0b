И^пиЌџ±Э≈Ж4Тf)П£ЯPAdR-№<miOg(А•Ъ 